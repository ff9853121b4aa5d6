test "an amount may leave out its commas or its cents" {
  expect parse_amount(each("1,250.00", "1250.00", "1,250", "1250")) == 125_000
  expect parse_amount(each("0", "0.00")) == 0
  expect parse_amount("0.05") == 5
  expect parse_amount(each("999,999,999.99", "999999999.99")) == 99_999_999_999
}

test "an amount is under a billion" {
  expect parse_amount(each("1,000,000,000", "1000000000.00", "9223372036854775807")) is none
  expect parse_amount("18446744073709551616") is none
}

test "an amount that the report wouldn't write is refused" {
  expect parse_amount(each("", ".", ".50", "5.", "5.5", "5.500", "5.0.0", "5.+5", "5.,5")) is none
  expect parse_amount(each("20,00", "1,2500", "1250,000", "1,250000", ",250", "250,", ",")) is none
  expect parse_amount(each("00", "045", "0,250", "01,250", "1.250,00", "1,,250")) is none
  expect parse_amount(each("-5", "+5", "-0", "$5", "1e3", "1_000", "1 250", "５")) is none
}

test "every amount reads back" (cents: Cents) {
  whole = each("{cents / 100}", (cents / 100).with_commas())
  expect parse_amount("{whole}.{(cents % 100).zero_pad(2)}") == cents
  expect parse_amount(whole) == cents - cents % 100
}
