type Materials = Int where 1 <= it <= 5

test "every job changes one to three of the firm's materials" (seed: u64, materials: Materials) {
  workload = generate(Firm { crews: 3, jobs_per_crew: 10, materials, stock: 7 }, seed)
  expect workload.job_count() == 30 and workload.stock == List.filled(materials, 7)
  for jobs in workload.jobs {
    for job in jobs {
      expect 1 <= job.changes.size <= 3
      expect job.changes.all((material, amount) => material < materials and amount != 0)
    }
  }
}
