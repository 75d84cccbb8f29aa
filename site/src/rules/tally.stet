// Counts shipments together against a quantity or an amount that the credit states.
import ./figures { Figure, Number }

// A credit gives each side of a tolerance in at most two digits.
pub type Percent = Int where 0 <= it <= 99

pub data Tolerance { plus: Percent = 0, minus: Percent = 0 }

pub type Standing = short | complete | over

pub data Tally { stated: Figure, tolerance: Tolerance, earlier: Number, current: Number }

pub fn Tally.total(self) -> Number { @earlier + @current }

// The largest total that the tolerance allows.
pub fn Tally.most(self) -> Number { Number.units(@stated.units * (100 + @tolerance.plus) / 100) }

// The smallest total that counts as the whole order.
pub fn Tally.least(self) -> Number {
  Number.units((@stated.units * (100 - @tolerance.minus)).ceil_div(100))
}

pub fn Tally.standing(self) -> Standing {
  // The limits are exact: no rounding lets a total through, or holds one back.
  spec hundredfold = (@earlier.units + @current.units) * 100
  claim (result == :over) == (hundredfold > @stated.units * (100 + @tolerance.plus))
  claim (result == :short) == (hundredfold < @stated.units * (100 - @tolerance.minus))

  if @total() > @most() { :over } else if @total() < @least() { :short } else { :complete }
}
