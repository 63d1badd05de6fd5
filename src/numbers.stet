// Decimal numbers of any length, with exact arithmetic.
import big { Integer, Nat, power }
import system

// It stands for `units` divided by 10 to the power `places`.
pub data Number { units: Integer, places: Size }

pub type Factor = Number where it.units.sign() > 0

// Reads an optional minus, digits, and optionally a point and more digits.
pub fn parse(text: Str) -> Number? {
  (whole, fraction) = text.trim_prefix("-").cut('.')
  if whole.is_empty() or fraction == "" { return none }

  decimals = fraction else ""
  magnitude = try Nat.parse_decimal("{whole}{decimals}", system.no_limit)
  units = Integer.from_sign_and_magnitude(text.starts_with("-"), magnitude)
  Number { units, places: decimals.size }
}

// It has exactly the number's places, no needless leading zeros, and no minus on zero.
pub fn Number.text(self) -> Text {
  sign = if @units.negative { "-" } else { "" }
  digits = @units.magnitude.decimal().pad_start(@places + 1, '0')
  point = digits.size - @places
  if @places == 0 { "{sign}{digits}" } else { "{sign}{digits[..point]}.{digits[point..]}" }
}

pub fn Number.times(self, factor: Factor, places: Size) -> Number {
  claim result.places == places
  claim is_nearest(
    result.units.value(),
    @units.value() * factor.units.value() * power(10, places),
    power(10, @places) * power(10, factor.places),
  )

  rounded(@units.mul(factor.units), ten_to(@places).mul(ten_to(factor.places)), places)
}

pub fn Number.divided_by(self, factor: Factor, places: Size) -> Number {
  claim result.places == places
  claim is_nearest(
    result.units.value(),
    @units.value() * power(10, factor.places) * power(10, places),
    power(10, @places) * factor.units.value(),
  )

  rounded(@units.mul(ten_to(factor.places)), ten_to(@places).mul(factor.units), places)
}

// No integer is nearer to the fraction, and if another is as near, that one is nearer to zero.
pub spec fn is_nearest(integer: Int, numerator: Int, denominator: Int) -> Bool {
  excess = 2 * (integer * denominator - numerator)
  if numerator >= 0 {
    -denominator < excess <= denominator
  } else {
    -denominator <= excess < denominator
  }
}

fn rounded(numerator: Integer, denominator: Integer, places: Size) -> Number {
  proved require denominator.value() > 0
  claim result.places == places
  claim is_nearest(result.units.value(), numerator.value() * power(10, places), denominator.value())

  units = numerator.mul(ten_to(places)).div_rounded(denominator, :half_up)
    else panic("a factor is above zero")
  Number { units, places }
}

fn ten_to(exponent: Size) -> Integer {
  claim result.value() == power(10, exponent)

  Integer.from_int(10).pow(exponent)
}
