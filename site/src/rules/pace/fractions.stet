// Quarters that are counted exactly, since a ratio, or a day's part of a pledge, is seldom whole.
import big

pub data Fraction { top: Int, bottom: Int }

// A number of quarters, as fractions that are still to be added up. None of them is zero, so it's
// empty just when nothing was recited.
pub type Fractions = List<Fraction>

pub fn Fraction.times(self, top: Int, over: Int = 1) -> Fraction {
  Fraction { top: @top * top, bottom: @bottom * over }
}

// The total × 7 ÷ `days`, to the nearest quarter, and at least one. A tie goes up, so the total has
// to be exact, and a few ratios together can have a denominator that no Int holds.
pub fn per_week(recited: [Fractions], days: Int) -> Int {
  var tops = Map<Int, Int>()
  for fractions in recited {
    for it in fractions { tops.get_or_insert(it.bottom, 0) += it.top }
  }

  var top = big.Integer.from_int(0), bottom = big.Integer.from_int(1)
  for under, over in tops {
    top = top.mul_int(under).add(bottom.mul_int(over))
    bottom = bottom.mul_int(under)
  }

  doubled = top.mul_int(2 * 7).add(bottom.mul_int(days))
  nearest = doubled.div_rem_floor(bottom.mul_int(2 * days)) else panic("no denominator is zero")
  max(1, nearest.quotient.to_int() else panic("it's no more than was recited"))
}
