// How a round's length compares with the original trace's.
import ../model

pub data Scale { length: Int, full_length: Int }

pub fn Scale.shrink(self, amount: Int) -> Int {
  amount.mul_div(@length, @full_length, :half_up) else panic("a share of an amount fits")
}

// Sets aside some blocks, of which the round has all, or as many as fit. If the original had no
// others, there's nothing to shrink, and any full length will do.
pub fn Scale.without(self, blocks: Int) -> Scale {
  Scale { length: max(@length - blocks, 0), full_length: max(@full_length - blocks, 1) }
}

// In a shortened round, short lifetimes stay as they were, and long ones shrink with the phases.
pub fn Scale.shrink_lifetime(self, lifetime: Int) -> Int {
  longest_kept = max(@length / model.long_lives_per_trace, 1)
  if lifetime <= longest_kept { lifetime } else { max(@shrink(lifetime), longest_kept) }
}
