// Numbers the mixes of live large blocks. Those numbers are the routines' states.
import ./precision { Precision }

// A mix is a sorted list of nominal sizes. Its state is also its position in the map.
pub type States { by_mix: Map<List<Int>, Size> }

// State 0 has no blocks.
pub fn States.new() -> States { States { by_mix: Map.of_pairs([([], 0)]) } }

pub fn States.find_or_add(edit self, take nominal_sizes: List<Int>) -> Size {
  nominal_sizes.sort()
  @by_mix.get_or_insert(nominal_sizes, @by_mix.size)
}

pub fn States.count_alike(self, state: Size, nominal_size: Int) -> Int {
  @by_mix.key_at(state).count(size => size == nominal_size)
}

// `states` has each old state's new number.
pub data Renumbering { precision: Precision, states: List<Size> }

// Merges the mixes that are alike at this precision, and numbers them in order of how many blocks
// they have.
pub fn States.renumber(edit self, precision: Precision) -> Renumbering {
  mixes = @by_mix.keys().map(mix => mix.map(size => precision.round(size)))
  @by_mix.clear()
  for mix in mixes.sorted_by(mix => mix.size) { _ = @by_mix.get_or_insert(mix, @by_mix.size) }

  Renumbering { precision, states: mixes.map(mix => @by_mix[mix]) }
}
