// Condenses a survey's many cells into a model's few cohorts.
//
// Within a cohort, the generator draws births, sizes and lifetimes independently. So how they
// depend on each other is kept only by the way that the blocks are divided into cohorts.
part bounds

import ../model { Cohort, Expiry, Family, Fate, Model, Phase }
import ./cells { Cell, Windows, size_tier }
import ./families { Families, GroupCounts }
import ./jobs
import ./phases
import ./spread { Spread }
import ./survey { Findings, MassDeath }
import ./tally { Bins }

// At most this many cohorts have a narrow range of lifetimes or deaths, and each has to account for
// at least this share of the blocks or of the peak. The others are pooled.
const max_detailed_cohorts = 160
const min_importance = 0.002
const pooled_lifetime_grades = 8

const max_size_bins = 16
const max_other_bins = 8

// What the cells of one cohort have in common.
type CohortKey { phase: Int, fate: FateKey, family: Size?, size_tier: Int }

// What the cells' deaths have in common. It becomes their cohort's Fate.
type FateKey =
  | survive(Spread)
  | mass_death(moment: Int, Spread?)  // It's divided by spread only if it may include a leak.
  | after(lifetime_grade: Int, is_job: Bool)
  | during(era: Int)
  | pooled(lifetime_range: Int)

pub fn condense(take found: Findings) -> Model uses nothing {
  require found.allocations >= 1

  // No limit depends on the trace's length.
  claim result.phases.size <= 12
  claim every phase in result.phases { is_bounded(phase) }

  starts = phases.find_starts(found)
  found.drop_large_cells()
  outline = Outline(found, starts)
  drafts = draft_cohorts(found, outline)
  Model {
    phases: List.filled_by(outline.starts.size, phase => Phase {
      start: outline.starts[phase],
      families: describe_families(found, outline, phase),
      cohorts: describe_cohorts(drafts, phase),
    }),
    routines: if found.large.routines.is_empty() { none } else { found.large.routines },
  }
}

fn describe_cohorts(drafts: Map<CohortKey, Draft>, phase: Int) -> List<Cohort> {
  claim result.size == drafts.keys().count(key => key.phase == phase)
  claim every cohort in result { has_few_bins(cohort) }

  drafts.keys().filter(key => key.phase == phase).map(key => drafts[key].cohort(key))
}

// Where each phase starts, and its families.
type Outline { starts: List<Int>, families: List<Families> = [] }

fn Outline.new(found: Findings, take starts: List<Int>) -> Outline {
  var outline = Outline { starts }
  var counts = List.filled(outline.starts.size, GroupCounts())
  for cell in found.expired { counts[outline.phase_of(cell)].add(cell) }
  outline.families = counts.map(groups => Families(groups))
  outline
}

fn Outline.phase_of(self, cell: Cell) -> Int {
  @starts.partition_point(start => start <= cell.births.low) - 1
}

fn Outline.key(self, cell: Cell, fate: FateKey) -> CohortKey {
  claim result.fate == fate and 0 <= result.size_tier < 15
  claim if result.family is some(family) {
    family < 64 and fate is not :survive(_) | :mass_death(_, _)
  }

  phase = @phase_of(cell)
  family = if fate is :survive(_) | :mass_death(_, _) { none } else { @families[phase].find(cell) }

  CohortKey { phase, fate, family, size_tier: size_tier(cell.sizes.mean()) }
}

fn describe_families(found: Findings, outline: Outline, phase: Int) -> List<Family> {
  claim result.size <= 64 and every family in result { family.group_sizes.size <= 8 }

  var sizes = List.filled(outline.families[phase].count, Bins())
  for cell in found.expired {
    if outline.phase_of(cell) == phase and outline.families[phase].find(cell) is some(family) {
      sizes[family].add(cell.group_sizes, cell.group_grade())
    }
  }

  sizes.map(bins => Family { group_sizes: bins.summary(max_other_bins) })
}

fn draft_cohorts(found: Findings, outline: Outline) -> Map<CohortKey, Draft> {
  claim every phase: Int {
    result.keys().count(key => key.phase == phase) <= max_cohorts
  }

  detailed = choose_detailed(found, outline)
  var drafts = Map<CohortKey, Draft>()
  for cell in found.expired {
    var key = outline.key(cell, expiry_of(cell, found))
    if not detailed.has(key) {
      key.fate = :pooled(cell.lifetime_grade() / pooled_lifetime_grades)
    }

    add_to_draft(edit drafts, key, cell, found.windows)
  }

  for death in found.mass_deaths {
    is_divided = may_include_leak(death, found.allocations)
    for entry in death.cells {
      spread: Spread? = if is_divided { entry.spread } else { none }
      key = outline.key(entry.cell, :mass_death(death.moment, spread))
      add_to_draft(edit drafts, key, entry.cell, found.windows)
    }
  }

  for entry in found.survivors {
    invariant every key, _ in drafts { is_possible(key, detailed.keys(), found) }

    key = outline.key(entry.cell, :survive(entry.spread))
    add_to_draft(edit drafts, key, entry.cell, found.windows)
  }

  prove every phase: Int {
    drafts.keys().count(key => key.phase == phase) <= max_cohorts
  } by {
    few_are_possible(drafts.keys().filter(key => key.phase == phase), phase, detailed.keys(), found)
  }

  drafts
}

fn expiry_of(cell: Cell, found: Findings) -> FateKey {
  if is_long_lived(cell, found.allocations) { return :during(found.windows.death_era(cell)) }
  :after(cell.lifetime_grade(), cell.is_job)
}

// Only blocks that built up for a long time can.
fn may_include_leak(death: MassDeath, allocations: Int) -> Bool {
  death.cells.any(entry => is_long_lived(entry.cell, allocations))
}

fn is_long_lived(cell: Cell, allocations: Int) -> Bool {
  cell.lifetimes.mean() * model.long_lives_per_trace >= allocations
}

fn choose_detailed(found: Findings, outline: Outline) -> Set<CohortKey> {
  claim result.size <= max_detailed_cohorts

  var totals = Map<CohortKey, Cell>()
  for cell in found.expired {
    key = outline.key(cell, expiry_of(cell, found))
    if edit totals.get(key) is some(total) { total.absorb(cell) } else { totals[key] = cell }
  }

  var keys = totals.keys().filter(key => importance(totals[key], found) >= min_importance)
  keys.sort_by(key => -importance(totals[key], found))
  Set.of(keys.first_items(max_detailed_cohorts))
}

// The larger of a cohort's share of the blocks and, by Little's law, its share of the peak.
fn importance(cohort: Cell, found: Findings) -> F64 {
  birth_span = F64(cohort.births.high - cohort.births.low + 1)
  live_bytes = cohort.sizes.sum * min(F64(cohort.lifetimes.mean()) / birth_span, 1.0)
  share_of_peak = max(live_bytes, F64(cohort.sizes.high)) / F64(max(found.peak_live_bytes, 1))
  max(cohort.blocks() / F64(found.allocations), share_of_peak)
}

// A cohort in the making. `dues` has its lifetimes or its deaths, if it expires.
type Draft {
  births: Bins = Bins(),
  sizes: Bins = Bins(),
  dues: Bins = Bins(),
  group_sizes: Bins = Bins(),
  runs: Int = 0,
}

fn add_to_draft(edit drafts: Map<CohortKey, Draft>, key: CohortKey, cell: Cell, windows: Windows) {
  edit draft = drafts.get_or_insert(key, Draft {})
  draft.runs += cell.runs
  draft.sizes.add(cell.sizes, cell.size_grade())
  draft.group_sizes.add(cell.group_sizes, cell.group_grade())

  window = windows.birth_window(cell)
  match key.fate {
    // These all end at one moment, so their ages place the last births more finely than windows do.
    :survive(_) | :mass_death(_, _) => draft.births.add(cell.births, window, cell.lifetime_grade())
    :after(_, _) | :pooled(_) => {
      draft.births.add(cell.births, window)
      draft.dues.add(cell.lifetimes, cell.lifetime_grade())
    }
    :during(era) => {
      draft.births.add(cell.births, window)
      draft.dues.add(cell.deaths, era)
    }
  }
}

fn Draft.cohort(self, key: CohortKey) -> Cohort {
  claim has_few_bins(result)

  runs = max(@runs, 1)  // Its only run may have begun in another cohort.
  has_jobs = key.family is not none and jobs.are_jobs(runs, @group_sizes.weight())
  Cohort {
    births: @births.summary(max_other_bins),
    runs,
    sizes: @sizes.summary(max_size_bins),
    fate: @fate(key.fate, key.family),
    job_sizes: if has_jobs { @group_sizes.summary(max_other_bins) } else { none },
  }
}

fn Draft.fate(self, fate: FateKey, family: Size?) -> Fate {
  match fate {
    :survive(_) => :survive
    :mass_death(moment, _) => :mass_death(moment)
    :after(_, _) | :pooled(_) =>
      :expire(Expiry { due: :after(@dues.summary(max_other_bins)), family })
    :during(_) => :expire(Expiry { due: :during(@dues.summary(max_other_bins)), family })
  }
}
