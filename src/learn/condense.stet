// Condenses a survey's many cells into a model's few cohorts.
//
// Within a cohort, the generator draws births, sizes and lifetimes independently. So how they
// depend on each other is kept only by the way that the blocks are divided into cohorts.
import ../histogram { Histogram }
import ../model { Cohort, Expiry, Family, Fate, Model, Phase }
import ./cells { Cell, Windows, combined, size_tier }
import ./families { Families }
import ./phases
import ./survey { Findings }
import ./tally { Tally, summarize }

// At most this many cohorts have a narrow range of lifetimes or deaths, and each has to account for
// at least this share of the blocks or of the peak. The others are pooled.
const max_detailed_cohorts = 160
const min_importance = 0.002
const pooled_lifetime_grades = 8

const max_size_bins = 16
const max_other_bins = 8

// What the cells of one cohort have in common.
type CohortKey { phase: Int, ending: Ending, family: Size?, size_tier: Int }
type Division = Map<CohortKey, List<Cell>>

type Ending =
  | survive
  | mass_death(moment: Int)
  | after(lifetime_grade: Int)
  | during(era: Int)
  | pooled(lifetime_range: Int)

pub fn condense(found: Findings) -> Model uses nothing {
  require found.allocations >= 1

  starts = phases.find_starts(found)
  var expired = List.filled(starts.size, List<Cell>())
  for cell in found.expired { expired[phase_of(cell, starts)].push(cell) }

  var described = List<Phase>(), division = Division()
  for phase, members in expired {
    kin = Families(members)
    described.push(Phase {
      start: starts[phase],
      families: describe_families(kin, members),
      cohorts: [],
    })

    for cell in members {
      place(cell, expiry_of(cell, found), kin.find(cell), starts, edit division)
    }
  }

  division = pool_minor_cohorts(division, found)
  for death in found.mass_deaths {
    for cell in death.cells {
      place(cell, :mass_death(death.moment), none, starts, edit division)
    }
  }

  for cell in found.survivors { place(cell, :survive, none, starts, edit division) }

  for key, members in division {
    described[key.phase].cohorts.push(describe_cohort(key, members, found.windows))
  }

  Model { phases: described }
}

fn phase_of(cell: Cell, starts: [Int]) -> Int {
  starts.partition_point(start => start <= cell.births.low) - 1
}

fn expiry_of(cell: Cell, found: Findings) -> Ending {
  is_long = cell.lifetimes.mean() * model.long_lives_per_trace >= found.allocations
  if is_long { :during(found.windows.death_era(cell)) } else { :after(cell.lifetime_grade()) }
}

fn place(cell: Cell, ending: Ending, family: Size?, starts: [Int], edit division: Division) {
  key = CohortKey {
    phase: phase_of(cell, starts),
    ending,
    family,
    size_tier: size_tier(cell.sizes.mean()),
  }

  division.get_or_insert(key, []).push(cell)
}

fn pool_minor_cohorts(take division: Division, found: Findings) -> Division {
  scores = Map.of_pairs(division.map((key, members) => (key, importance(combined(members), found))))
  var ranked = division.into_list(), pooled = Division()
  ranked.sort_by(entry => -scores[entry.0])
  for rank, (key, members) in take ranked {
    is_minor = rank >= max_detailed_cohorts or scores[key] < min_importance
    for cell in members {
      ending: Ending = if is_minor {
        :pooled(cell.lifetime_grade() / pooled_lifetime_grades)
      } else {
        key.ending
      }

      pooled.get_or_insert(CohortKey { ..key, ending }, []).push(cell)
    }
  }

  pooled
}

// The larger of a cohort's share of the blocks and, by Little's law, its share of the peak.
fn importance(cohort: Cell, found: Findings) -> F64 {
  birth_span = F64(cohort.births.high - cohort.births.low + 1)
  live_bytes = cohort.sizes.sum * min(F64(cohort.lifetimes.mean()) / birth_span, 1.0)
  share_of_peak = max(live_bytes, F64(cohort.sizes.high)) / F64(max(found.peak_live_bytes, 1))
  max(cohort.blocks() / F64(found.allocations), share_of_peak)
}

fn describe_families(kin: Families, expired: [Cell]) -> List<Family> {
  List.filled_by(kin.count, family => {
    members = expired.filter(cell => kin.find(cell) == family)
    Family {
      group_sizes: histogram_of(
        members,
        max_other_bins,
        cell => (cell.group_grade(), cell.group_sizes),
      ),
    }
  })
}

fn describe_cohort(key: CohortKey, members: [Cell], windows: Windows) -> Cohort {
  fate = describe_fate(key, members, windows)

  // If they all die at one moment, their lifetimes place the last births more finely than windows
  // do.
  births = histogram_of(members, max_other_bins, cell => {
    age = if fate is :expire(_) { 0 } else { cell.lifetime_grade() }
    ((windows.birth_window(cell), age), cell.births)
  })

  Cohort {
    births,
    runs: max(members.sum(cell => cell.runs), 1),  // Its only run may have begun in another cohort.
    sizes: histogram_of(members, max_size_bins, cell => (cell.size_grade(), cell.sizes)),
    fate,
  }
}

fn describe_fate(key: CohortKey, members: [Cell], windows: Windows) -> Fate {
  due: model.Due = match key.ending {
    :survive => return :survive
    :mass_death(moment) => return :mass_death(moment)
    :after(_) | :pooled(_) =>
      :after(histogram_of(members, max_other_bins, cell => (cell.lifetime_grade(), cell.lifetimes)))
    :during(_) =>
      :during(histogram_of(members, max_other_bins, cell => (windows.death_era(cell), cell.deaths)))
  }

  :expire(Expiry { due, family: key.family })
}

// `pick` gives one of a cell's tallies, and the bin that it starts in.
fn histogram_of<K: Key + Plain>(
  members: [Cell],
  max_bins: Int,
  pick: fn(Cell) -> (K, Tally),
) -> Histogram {
  var bins = Map<K, Tally>()
  for cell in members {
    (key, values) = pick(cell)
    bins[key] = if bins.get(key) is some(earlier) { earlier.plus(values) } else { values }
  }

  summarize(bins.values(), max_bins)
}
