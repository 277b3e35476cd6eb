import ./herd { Parents }

test "the limit on animals counts one pedigree, and not the whole herd" {
  var herd = Herd {}
  for n in 1..=1250 {
    herd.records["{n}"] = Parents { sire: "{2 * n}", dam: "{2 * n + 1}" }
  }

  expect analyze(herd, "1") is none
  expect analyze(herd, "100")?.pedigree.animals.size == 31
}
