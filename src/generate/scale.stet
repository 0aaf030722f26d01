// How a round's length compares with the original trace's.
import ../model

pub data Scale { length: Int, full_length: Int }

pub fn Scale.shrink(self, amount: Int) -> Int {
  amount.mul_div(@length, @full_length, :half_up) else panic("a share of an amount fits")
}

// In a shortened round, short lifetimes stay as they were, and long ones shrink with the phases.
pub fn Scale.shrink_lifetime(self, lifetime: Int) -> Int {
  longest_kept = max(@length / model.long_lives_per_trace, 1)
  if lifetime <= longest_kept { lifetime } else { max(@shrink(lifetime), longest_kept) }
}
