// Helpers for whole numbers of any size.
import big { Integer }

pub spec fn values(integers: [Integer]) -> [Int] { integers.map(integer => integer.value()) }

// The divisor has to leave no remainder.
pub fn divided(multiple: Integer, divisor: Integer) -> Integer {
  claim divisor.value() != 0 and multiple.value() == result.value() * divisor.value()

  division = multiple.div_rem_truncated(divisor) else panic("some of the numbers aren't zero")
  if not division.remainder.is_zero() { panic("a common divisor leaves no remainder") }
  division.quotient
}
