// What the crews know about a job. A job may take several transactions, but has one final answer.

// The job that's at this place in that crew's list.
pub data JobId { crew: Size, at: Size }

pub type Answer = done | out_of_stock
