// Spots a run that has stopped getting anywhere, and so might never end.
import ./history { History, Sighting }
import ./jobs { JobId }

// The run made no progress for so long that it was stopped.
pub data Stalled { jobs_finished: Size }

const stall_ticks = 10_000

pub type Watchdog { limit: Duration, last_progress_at: Duration = 0s, given_up: Set<JobId> = Set() }

pub fn Watchdog.new(tick: Duration) -> Watchdog { Watchdog { limit: tick * stall_ticks } }

pub fn Watchdog.is_stalled(self, now: Duration) -> Bool { now - @last_progress_at > @limit }

pub fn Watchdog.observe(edit self, now: Duration, sighting: Sighting, history: History) {
  if sighting is :crew(:finished(job, :given_up)) { @given_up.add(job) }
  if @is_progress(sighting, history) { @last_progress_at = now }
}

fn Watchdog.is_progress(self, sighting: Sighting, history: History) -> Bool {
  match sighting {
    :crew(:finished(_, _)) => true

    // Failures hold the jobs up, but there are only so many of them.
    :strike(_, _) => true

    // If word that jobs were given up was lost, their locks are let go one by one.
    :replica(_, :granted(id)) => not @given_up.is_empty() and @given_up.has(history.job_of(id))
    else => false
  }
}
