// The firm's starting stock, and the jobs that its crews have to do.
import random
import ./jobs { Job, JobId }
import ./transactions { Changes, Material }

pub data Workload {
  stock: List<Int>,       // the starting count of each material
  jobs: List<List<Job>>,  // each crew's jobs, in order
  names: Names? = none,   // Drawn work has none.
}

// What a firm calls things in its own day. Each is in the order of its file.
pub data Names { materials: List<Text>, crews: List<Text>, jobs: Map<JobId, Text> }

pub fn Workload.job(self, id: JobId) -> edit Job { @jobs[id.crew][id.at] }

pub fn Workload.job_count(self) -> Int { @jobs.sum(jobs => jobs.size) }

pub fn Workload.has_deadline(self) -> Bool {
  @jobs.any(jobs => jobs.any(job => job.deadline is not none))
}

pub data Firm { crews: Size, jobs_per_crew: Size, materials: Size, stock: Size } where materials > 0

const max_materials_per_job = 3

pub fn generate(firm: Firm, seed: u64) -> Workload {
  var rng = random.new(seed)
  jobs = List.filled_by(firm.crews, _ => {
    List.filled_by(firm.jobs_per_crew, _ => Job { changes: random_job(firm.materials, edit rng) })
  })

  Workload { stock: List.filled(firm.materials, Int(firm.stock)), jobs }
}

// One job in four is a delivery, which on average replaces what the other three take.
fn random_job(materials: Size, edit rng: random.Rng) -> Changes {
  is_delivery = rng.below(4) == 0
  size = rng.between(1, min(materials, max_materials_per_job))
  var job = Map<Material, Int>()
  while job.size < size {
    job[rng.below(materials)] = if is_delivery { rng.between(1, 17) } else { -rng.between(1, 5) }
  }

  job
}
