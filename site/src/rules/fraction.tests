fn over(numerator: u64, halvings: Size) -> Fraction { Fraction(Nat.from_u64(numerator), halvings) }

test "fractions are written in lowest terms" {
  expect over(12, 7).text() == "3/32"
  expect over(0, 9).text() == "0"
  expect over(1, 1).plus(over(2, 2)).text() == "1"
  expect over(1, 3).plus(over(1, 5)).text() == "5/32"
}

test "nothing is lost beyond 64 bits" {
  sum = over(1, 1).plus(Fraction.one().halved(times: 70))
  expect sum.text() == "590295810358705651713/1180591620717411303424"
  expect over(1, 1).is_less_than(sum) and not sum.is_less_than(sum)
}

test "percentages are rounded, but never to nothing or to everything" {
  expect [over(0, 0), over(1, 2), over(1, 3), over(1, 4), over(1, 5), over(1, 11)].map(
    fraction => fraction.percent()
  ) == ["0%", "25%", "12.5%", "6.25%", "3.13%", "0.05%"]
  expect over(1, 80).percent() == "<0.01%"
  expect over(65_535, 16).percent() == ">99.99%"
}

expect over(1, 5).part_of(over(1, 3)) == 0.25
