// Why a model can't grow with its trace: a phase has one cohort for each key, and only so many keys
// are possible.
part of condense

// This is how many numbers `number_of` has. The limits here are written out, and not taken from the
// code, so that raising one there can't loosen a claim.
const max_cohorts = 20_635

spec fn is_bounded(phase: Phase) -> Bool {
  phase.families.size <= 64
    and (every family in phase.families { family.group_sizes.size <= 8 })
    and phase.cohorts.size <= max_cohorts
    and every cohort in phase.cohorts { has_few_bins(cohort) }
}

spec fn has_few_bins(cohort: Cohort) -> Bool {
  cohort.births.size <= 8
    and cohort.sizes.size <= 16
    and (cohort.job_sizes?.size else 0) <= 8
    and if cohort.fate is :expire(expiry) {
      match expiry.due {
        :after(bins) | :during(bins) => bins.size <= 8
      }
    } else {
      true
    }
}

spec fn is_possible(key: CohortKey, detailed: [CohortKey], found: Findings) -> Bool {
  detailed.has(key)
    or (0 <= key.size_tier < 15 and match key.fate {
      :survive(_) => key.family is none
      :mass_death(moment, spread) =>
        key.family is none and find_death(found, moment, spread) is not none
      :pooled(range) => 0 <= range < 13 and (key.family else 0) < 64
      :after(_, _) | :during(_) => false
    })
}

// A mass death's keys either all have a spread or all have none, so those can share a column.
spec fn find_death(found: Findings, moment: Int, spread: Spread?) -> Int? {
  found.mass_deaths.find_where(
    death => death.moment == moment
      and may_include_leak(death, found.allocations) == (spread is not none)
  )
}

// Numbers a phase's possible keys. After the 160 detailed ones, each of the 15 size tiers has 21
// rows of 65. There's one for each spread, with a column for each mass death and one for the
// survivors. And there's one for each range of lifetimes, with a column for each family and one for
// the blocks that die alone.
spec fn number_of(key: CohortKey, detailed: [CohortKey], found: Findings) -> Int {
  if detailed.find(key) is some(at) { return at }
  (row, column) = match key.fate {
    :survive(spread) => (spread, 64)
    :mass_death(moment, spread) => (spread else 0, find_death(found, moment, spread) else 64)
    :pooled(range) => (range + 8, key.family else 64)
    else => (0, 64)
  }

  160 + (key.size_tier * 21 + row) * 65 + column
}

proof fn few_are_possible(keys: [CohortKey], phase: Int, detailed: [CohortKey], found: Findings) {
  require detailed.size <= 160, found.mass_deaths.size <= 64, keys.all_distinct(key => key)
  require every key in keys { key.phase == phase and is_possible(key, detailed, found) }
  claim keys.size <= max_cohorts

  pigeonhole_in_range(keys, key => number_of(key, detailed, found), 0, max_cohorts)
}
