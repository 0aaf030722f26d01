// An exact mean or share, so that nothing is rounded before it's judged.

pub type Total = i128 where it >= 0
pub type Divisor = i128 where it >= 1

pub data Fraction { total: Total, count: Divisor }

pub fn whole(total: Total) -> Fraction { Fraction { total, count: 1 } }

pub fn Fraction.rounded_up(self) -> Int {
  claim (result - 1) * @count < @total <= result * @count

  Int((@total + @count - 1) / @count)
}
