// A case file may have 1 GiB, and nobody is served while the daemon works on one. So long jobs are
// done in steps, and each step says whether another is needed.

// This takes a few milliseconds to read or to write.
pub const step_bytes = 1 << 20

pub type Progress = unfinished | finished
