// Converts the amounts that distributors state into minor units of the label's currency.
import big { Integer }
import messages

pub type Currency = Text
  where it.size == 3 and it.bytes.all(letter => letter is 'A'..='Z'),
    "must be three capital letters, such as USD"

// An amount as a distributor states it. Streaming income comes in fractions of a cent.
pub type Amount = Decimal(8)

// What one unit of another currency is worth in the label's.
pub type Rate = Decimal(12) where it > 0

// An Amount has 8 decimal places and a Rate has 12.
const amount_places = 8
const product_places = 20

// Returns `amount * rate` in the minor units of a currency that has this many decimal places, or
// none if that doesn't fit in an Int.
pub fn convert(amount: Amount, rate: Rate, places: messages.Decimals) -> Int? {
  // The exact value is `exact / unit` minor units, since the factors have 8 and 12 decimal places.
  spec exact = amount.units * rate.units
  spec unit = power_of_ten(8 + 12 - places)

  // It's never off by more than half a unit, and a tie goes to the even neighbor.
  claim if result is some(minor) { -unit <= 2 * (minor * unit - exact) <= unit }
  claim if result is some(minor) and (2 * (minor * unit - exact)).abs() == unit { minor % 2 == 0 }

  // Income never turns into a debt, nor a debt into income.
  claim if result is some(minor) {
    if amount >= 0 { minor >= 0 } else { minor <= 0 }
  }

  // Nothing that fits is refused.
  claim if Int.min_value() * unit <= exact <= Int.max_value() * unit { result is not none }

  product = i128(amount.units) * rate.units
  Int.of(product.div_round(minor_unit(places), :half_even) else never)
}

// Converts a sum of amounts, given in an Amount's smallest steps, as `convert` does one. Returns
// none if the result doesn't fit in an i128.
pub fn convert_sum(units: i128, rate: Rate, places: messages.Decimals) -> i128? {
  spec exact = units * rate.units
  spec unit = power_of_ten(8 + 12 - places)

  claim if result is some(minor) { is_nearest(minor, units, rate, places) }

  // Nothing that fits is refused.
  claim if i128.min_value() * unit <= exact <= i128.max_value() * unit { result is not none }

  // The product may be too large for an i128, though the result isn't.
  product = Integer.from_i128(units).mul_int(rate.units)
  (product.div_rounded(Integer.from_i128(minor_unit(places)), :half_even) else never).to_i128()
}

// Whether `minor` is within half a unit of the exact value, and is the even neighbor in a tie.
pub spec fn is_nearest(minor: Int, units: Int, rate: Rate, places: Int) -> Bool {
  unit = power_of_ten(8 + 12 - places)
  twice_off = (2 * (minor * unit - units * rate.units)).abs()
  twice_off < unit or (twice_off == unit and minor % 2 == 0)
}

// Returns how many of the product's smallest steps make one minor unit.
fn minor_unit(places: messages.Decimals) -> i128 {
  claim result == power_of_ten(product_places - places)

  var unit: i128 = 1
  for done in 0..product_places - places {
    invariant unit == power_of_ten(done)

    unit *= 10
  }

  unit
}

spec fn power_of_ten(exponent: Int) -> Int {
  claim result >= 1

  if exponent <= 0 { 1 } else { 10 * power_of_ten(exponent - 1) }
}

// Writes minor units as a decimal number, so that 1250 is 12.50 in USD and 1250 in JPY.
pub fn format(minor: i128, currency: Currency) -> Text {
  with_point(minor, messages.decimal_places(currency))
}

// Writes a sum of amounts, given in an Amount's smallest steps, with no trailing zeros.
pub fn format_sum(units: i128) -> Text { with_point(units, amount_places).without_trailing_zeros() }

fn with_point(steps: i128, places: messages.Decimals) -> Text {
  sign = if steps < 0 { "-" } else { "" }
  digits = steps.text().trim_prefix("-").pad_start(places + 1, '0')
  point = digits.size - places
  if places == 0 { "{sign}{digits}" } else { "{sign}{digits[..point]}.{digits[point..]}" }
}
