// What the crews know about a job. A job may take several transactions, but has one final answer.
import ./transactions { Changes }

// The job that's at this place in that crew's list.
pub data JobId { crew: Size, at: Size }

// It's held until every job that it's after has its final answer. Its deadline is counted from
// its start.
pub data Job { changes: Changes, after: List<JobId> = [], deadline: Duration? = none }

// A skip names the first job that it was after and that wasn't done.
pub type Answer = done | out_of_stock | given_up | skipped(after: JobId)
