test "a value is printed as it was written" {
  (kind, written) = each(
    (Kind.int, "-9223372036854775808"),
    (Kind.money, "1200.50"),
    (Kind.money, "-0.05"),
    (Kind.date, "2028-02-29"),
    (Kind.date, "1969-12-31"),
    (Kind.text, " O'Neil, é "),
  )
  expect kind.parse(written) is some(value) and kind.format(value) == written
}

test "any number of cents reads back" (cents: Int) {
  expect Kind.money.parse(Kind.money.format_number(cents)) == Value.number(cents)
}

expect Kind.money.parse("7") == Value.number(700)
expect Kind.money.parse("0.125") is none
expect Kind.int.parse("") is none
expect Kind.int.parse("9223372036854775808") is none
expect Kind.date.parse("2027-02-29") is none

test "a mistaken declaration is refused" {
  declaration = each("fee", "fee:float", ":int", "my fee:int", "not:int", "id:text")
  expect Schema.parse(["id:int", declaration]) fails Refusal { .. }
}
