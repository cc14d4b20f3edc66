fn centavos(top: Int, bottom: Int) -> Fraction {
  Fraction.from_integer(Integer.from_int(top)).scaled(1, bottom)
}

test "an amount can be typed with a comma or a point" {
  expect read_money(each("1234,5", "1.234,50", "1234.50", " 1234.5 ")) == 1234.50
  expect read_money("1.234") == 1234 and read_money("1.234.567") == 1234567
  expect read_money("0") == 0 and read_money("0,05") == 0.05
}

test "an amount that could be misread is refused" {
  expect read_money(each("1,234", "1,000", "1,234.56", "0.125", "0.100", "12.34,56", "1234.500"))
    is none
}

test "what isn't an amount is refused" {
  expect read_money(each("", ",", "ten", "-5", "1,2,3", "1e3", "1 0", "99999999999999999999"))
    is none
}

test "an amount reads back as it's shown" (amount: Money) {
  expect read_money(show_money(amount)) == amount
}

test "a rate reads back as it's shown" (rate: Rate) { expect read_rate(show_rate(rate)) == rate }

test "a share is shown like a rate, with all of its places" (rate: Rate) {
  expect show_share(Integer.from_int(rate.units).mul_int(full_rate * full_rate)) == show_rate(rate)
  expect show_share(full_share().sub_int(1)) == "99,9999999999999999999999%"
}

test "a rate is a percentage, which is never rounded to fit" {
  expect read_rate(each("7,6", "7.6", "7,60 %")) == 7.6
  expect read_rate("100")?.units == full_rate
  expect read_rate(each("", "%", "-1", "1e1", "0,1234567", "high")) is none
  expect show_rate(100) == "100%" and show_rate(1.65) == "1,65%" and show_rate(0) == "0%"
}

test "amounts and changes are shown in Brazilian style" {
  expect show_money(1234567.80) == "1.234.567,80" and show_money(0.05) == "0,05"
  expect show_change(Integer.from_int(5)) == "+0,05"
  expect show_change(Integer.from_int(-100000)) == "-1.000,00"
  expect show_change(Integer.from_int(0)) == ""
}

test "an exact amount shows whether it was cut off" {
  expect show_in_full(centavos(100000, 1)) == "1.000,00"
  expect show_in_full(centavos(1, 8)) == "0,00125"
  expect show_in_full(centavos(200, 3)) == "0,666666… (exactly 2/3)"
}
