// Integers of any size. A split's bounds have to be exact, or it could miss the highest total by a
// point. Nearly all of its numbers fit in an Int, which is many times quicker than a big.Integer.

import big { Integer }

// A number is only `large` if it or its negative doesn't fit in an Int, so `==` compares values.
pub type Whole = small(Int) | large(Frozen<Integer>)

pub fn Whole.new(number: Int) -> Whole {
  if number > Int.min_value() { :small(number) } else { narrowed(Integer.from_int(number)) }
}

fn narrowed(take number: Integer) -> Whole {
  if number.to_int() is some(fitting) and fitting > Int.min_value() { return :small(fitting) }
  :large(Frozen.of(number))
}

fn Whole.widened(self) -> Integer {
  match self {
    :small(number) => Integer.from_int(number)
    :large(number) => number
  }
}

pub fn Whole.to_int(self) -> Int? {
  match self {
    :small(number) => number
    :large(number) => number.to_int()
  }
}

// This is only for choosing what to try first.
pub fn Whole.estimate(self) -> F64 {
  match self {
    :small(number) => F64(number)
    :large(number) => number.to_float() else F64.max_value() * F64(number.sign())
  }
}

pub fn Whole.sign(self) -> Int {
  match self {
    :small(number) => number.sign()
    :large(number) => number.sign()
  }
}

// Returns `self + factor * other`.
pub inline fn Whole.plus_times(self, factor: Whole, other: Whole) -> Whole {
  if self is :small(a) and factor is :small(b) and other is :small(c) {
    if b.checked_mul(c) is some(product) and a.checked_add(product) is some(sum) {
      return Whole(sum)
    }
  }

  @large_plus_times(factor, other)
}

fn Whole.large_plus_times(self, factor: Whole, other: Whole) -> Whole {
  narrowed(@widened().add(factor.widened().mul(other.widened())))
}

pub fn Whole.times(self, other: Whole) -> Whole { Whole(0).plus_times(self, other) }

pub fn Whole.minus(self, other: Whole) -> Whole { @plus_times(Whole(-1), other) }

pub fn Whole.abs(self) -> Whole { @times(Whole(@sign())) }

pub fn Whole.is_above(self, other: Whole) -> Bool { @minus(other).sign() > 0 }

pub fn Whole.floor_div(self, divisor: Whole) -> Whole {
  if self is :small(a) and divisor is :small(b) { return Whole(a.floor_div(b)) }

  division = @widened().div_rem_floor(divisor.widened()) else panic("division by zero")
  narrowed(division.quotient)
}

pub fn Whole.gcd(self, other: Whole) -> Whole {
  if self is :small(a) and other is :small(b) { return Whole(a.gcd(b)) }

  narrowed(@widened().magnitude.gcd(other.widened().magnitude).to_integer())
}
