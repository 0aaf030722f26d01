// Decides which runs of consecutive blocks are jobs: those that were about a whole group.
//
// It's asked twice. The survey asks it of each run, while the run's group is still known, so that
// jobs get cohorts apart from scattered blocks. But that doesn't settle it for a cohort. Pooled and
// long-lived cohorts still have both kinds, and a job whose sizes span tiers is cut into shorter
// runs in several cohorts. So it's asked again of each finished cohort's runs, on average.
import ./families { min_group_size }

const max_runs_per_group = 1.5

pub fn is_job(run_size: Size, group_size: Size) -> Bool {
  group_size >= min_group_size and F64(group_size) <= max_runs_per_group * F64(run_size)
}

// `groups` is the cohort's share of all the groups that its blocks died in.
pub fn are_jobs(runs: Int, groups: F64) -> Bool { F64(runs) <= max_runs_per_group * groups }
