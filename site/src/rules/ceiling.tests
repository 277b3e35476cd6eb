test "a ceiling is a percentage from 0 to 100, with two decimals at most" {
  written: List<Text> = ["6.25", " 12.50 % ", "0", "100.00", ".5", "3.", "03.05"]
  expect written.filter_map(it => Ceiling.read(it)?.percent())
    == ["6.25%", "12.5%", "0%", "100%", "0.5%", "3%", "3.05%"]
}

test "a ceiling that's out of range or badly written is refused" {
  expect Ceiling.read(each("101", "-1", "3.125", "low", "100.01", "9".repeat(30))) is none
  expect Ceiling.read(each("", ".", "%", "6,25", "1e1", "1.-5", "1..5", "1 5", "1_0")) is none
}

test "a figure is over the ceiling by any amount, however it's rounded" {
  sixteenth = Fraction.one().halved(times: 4)
  a_hair_more = sixteenth.plus(Fraction.one().halved(times: 190))
  usual = Ceiling { hundredths: 625 }
  expect usual.allows(sixteenth) and not usual.allows(a_hair_more)
  expect a_hair_more.percent() == usual.percent()
}
