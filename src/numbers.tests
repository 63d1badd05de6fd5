fn number(text: Str) -> Number { parse(text) else panic("that isn't a number") }

fn product(text: Str, factor: Str, places: Size) -> Text {
  number(text).times(number(factor), places).text()
}

fn quotient(text: Str, factor: Str, places: Size) -> Text {
  number(text).divided_by(number(factor), places).text()
}

test "a number is an optional minus, digits, and optionally a point and more digits" {
  for text in ["0", "-7", "12.50", "-0.05"] { expect number(text).text() == text }

  for text in [
    "", "-", ".", "1.", ".5", "-.5", "+1", "--1", "1.-5", "1.+5", "1.2.3", "1e3", "1,000", "1_000",
    " 1", "1 ", "1\n", "0x10", "٣", "１", "−1", "free",
  ] {
    expect parse(text) is none
  }
}

test product {
  "12.5", "100", 0      => "1250"
  "1.1", "453.59237", 0 => "499"
  "14.5", "0.1", 1      => "1.5"
  "-14.5", "0.1", 1     => "-1.5"
  "14.49", "0.1", 1     => "1.4"
  "99.95", "1", 1       => "100.0"
  "-0.4", "0.1", 1      => "0.0"
  "-0", "5", 0          => "0"
  "007", "00.10", 1     => "0.7"
  "3", "0.001", 18      => "0.003000000000000000"
}

test quotient {
  "1999", "100", 2      => "19.99"
  "500", "453.59237", 1 => "1.1"
  "2", "0.1", 1         => "20.0"
  "1", "8", 2           => "0.13"
  "-1", "8", 2          => "-0.13"
  "-1", "3", 0          => "0"
  "2", "3", 18          => "0.666666666666666667"
}

test "arithmetic is exact at any length" {
  nines = "9".repeat(6000)
  zeros = "0".repeat(6000)
  expect product("{nines}.5", "1", 0) == "1{zeros}"
  expect product("0.4{nines}", "1", 0) == "0"
  expect product("7", "1{zeros}", 0) == "7{zeros}"
  expect quotient("-7", "0.{zeros}1", 1) == "-7{zeros}0.0"
}

test "small numbers are scaled as integers would be" (cents: i16, tenths: u8) {
  text = "{if cents < 0 { "-" } else { "" }}{Int(cents).abs() / 100}.{(Int(cents).abs() % 100).zero_pad(2)}"
  by = Int(tenths) + 1
  factor = "{by / 10}.{by % 10}"
  expect product(text, factor, 0).to_int() == Int(cents).mul_div(by, 1000, :half_up)
  expect quotient(text, factor, 0).to_int() == Int(cents).mul_div(1, by * 10, :half_up)
}
