// Signs and rounded quotients of big integers, with the claims that proofs need of them.

import big { Integer }

pub fn is_positive(number: Integer) -> Bool {
  claim result == (number.value() > 0)

  not number.negative and not number.is_zero()
}

pub fn is_negative(number: Integer) -> Bool {
  claim result == (number.value() < 0)

  number.negative and not number.is_zero()
}

pub fn quotient_down(number: Integer, divisor: Integer) -> Integer {
  proved require divisor.value() > 0
  claim 0 <= number.value() - result.value() * divisor.value() < divisor.value()

  division = number.div_rem_floor(divisor) else panic("a divisor is positive")
  take division.quotient
}

pub fn quotient_up(number: Integer, divisor: Integer) -> Integer {
  proved require divisor.value() > 0
  claim 0 <= result.value() * divisor.value() - number.value() < divisor.value()

  quotient_down(number.neg(), divisor).neg()
}
