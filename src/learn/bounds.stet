// Why a model can't grow with its trace: a phase has one cohort for each key, and only so many keys
// are possible.
part of condense

spec fn is_bounded(phase: Phase) -> Bool {
  phase.families.size <= 64
    and (every family in phase.families { family.group_sizes.size <= 8 })
    and phase.cohorts.size <= 20_635
    and every cohort in phase.cohorts { has_few_bins(cohort) }
}

spec fn has_few_bins(cohort: Cohort) -> Bool {
  cohort.births.size <= 8
    and cohort.sizes.size <= 16
    and (cohort.job_sizes?.size else 0) <= 8
    and if cohort.fate is :expire(expiry) {
      match expiry.due {
        :after(bins) | :during(bins) => bins.size <= 8
      }
    } else {
      true
    }
}

spec fn is_possible(key: CohortKey, detailed: [CohortKey], deaths: [MassDeath]) -> Bool {
  detailed.has(key)
    or (0 <= key.size_tier < 15 and match key.ending {
      :survive(_) => key.family is none
      :mass_death(moment, _) => key.family is none and deaths.any(death => death.moment == moment)
      :pooled(range) => 0 <= range < 13 and (key.family else 0) < 64
      :after(_, _) | :during(_) => false
    })
}

// Numbers a phase's possible keys. After the 160 detailed ones, each of the 15 size tiers has 21
// rows of 65. There's one for each spread, with a column for each mass death and one for the
// survivors. And there's one for each range of lifetimes, with a column for each family and one for
// the blocks that die alone.
spec fn number_of(key: CohortKey, detailed: [CohortKey], deaths: [MassDeath]) -> Int {
  if detailed.find(key) is some(at) { return at }
  (row, column) = match key.ending {
    :survive(spread) => (spread, 64)
    :mass_death(moment, spread) =>
      (spread, deaths.find_where(death => death.moment == moment) else 64)
    :pooled(range) => (range + 8, key.family else 64)
    else => (0, 64)
  }

  160 + (key.size_tier * 21 + row) * 65 + column
}

proof fn few_are_possible(
  keys: [CohortKey],
  phase: Int,
  detailed: [CohortKey],
  deaths: [MassDeath],
) {
  require detailed.size <= 160, deaths.size <= 64, keys.all_distinct(key => key)
  require every key in keys { key.phase == phase and is_possible(key, detailed, deaths) }
  claim keys.size <= 20_635

  pigeonhole_in_range(keys, key => number_of(key, detailed, deaths), 0, 20_635)
}
