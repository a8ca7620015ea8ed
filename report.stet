// What a drill found.

import ./run { Finding }

// - `allocations`: how many the operation made in the clean run.
// - `drilled`: how many of those had a run in which they were to fail. It's fewer only under a
//   limit.
// - `runs`: how many runs there were, with the clean one.
// - `pages_restored`: how many pages were copied back between runs, in all.
// - `findings`: in the order of the runs, which starts with the clean one.
pub data Report {
  allocations: Size,
  drilled: Size,
  runs: Int,
  pages_restored: Int,
  findings: List<Finding>,
}

pub fn Report.is_clean(self) -> Bool { @findings.is_empty() }
