import ./crew { Try }
import ./failures { Failure }
import ./helpers { first_job, txn }
import ./history { Node }
import ./network { Conditions }
import ./setups { clear, has_counts, hopeless_jobs, one_job_each, run, take_from_both }
import ./simulation { Setup }

test "only a final answer, a failure or a given-up job's lock puts off a stall" {
  var watchdog = Watchdog(1ms), history = History {}
  for crew in 0..=1 {
    history.note_began(txn(crew), Try { job: first_job(crew), number: 1 }, 0s)
  }

  watchdog.observe(0s, :crew(:finished(first_job(0), :given_up)), history)

  node = Node { shard: 0, peer: 0 }
  (sighting, stalls_after) = each(
    (Sighting.crew(:finished(first_job(1), :skipped(first_job(0)))), 11s),
    (Sighting.strike(node, Failure { trigger: :grant, kind: :crash, ticks: 2 }), 11s),
    (Sighting.replica(node, :granted(txn(0))), 11s),
    (Sighting.replica(node, :granted(txn(1))), 10s),
    (Sighting.replica(node, :elected(2)), 10s),
    (Sighting.crew(:heard(txn(1), :aborted)), 10s),
    (Sighting.recovery(node), 10s),
  )
  watchdog.observe(1s, sighting, history)
  expect not watchdog.is_stalled(stalls_after) and watchdog.is_stalled(stalls_after + 1us)
}

test "a run on a network that delivers nothing stalls" {
  setup = Setup {
    ..one_job_each([take_from_both(1)]),
    conditions: Conditions { ..clear, loss: 100 },
  }

  expect run(setup, :leaning) fails Stalled { jobs_finished: 0, .. }
}

test "a run isn't stalled while it clears the locks of jobs whose giving up was lost" {
  set_time_limit(120s)
  conditions = Conditions { hop: 500us, replication: 1us, loss: 45 }
  result = run(Setup { ..hopeless_jobs(20_000), conditions, replicas: 1 }, :leaning)
  expect has_counts(result, [99, 99]) and result.duration > conditions.tick() * stall_ticks
}
