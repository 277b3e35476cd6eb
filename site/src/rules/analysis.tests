import ./herd { Parents }

// The parents of each animal up to 1,250 are twice its number, and one more.
fn herd_of_2501() -> Herd {
  var herd = Herd {}
  for n in 1..=1250 {
    herd.records["{n}"] = Parents { sire: "{2 * n}", dam: "{2 * n + 1}" }
  }

  herd
}

test "the limit on animals counts one pedigree, and not the whole herd" {
  herd = herd_of_2501()
  expect analyze(herd, "1") is none
  expect analyze(herd, "100")?.pedigree.animals.size == 31
}

test "a pedigree of just 2,500 animals is taken apart, and a repeated one counts once" {
  set_time_limit(120s)
  var herd = herd_of_2501()
  herd.records["1250"].dam = "2047"
  found = analyze(herd, "1")
  expect found?.pedigree.animals.size == 2500

  // The one loop has ten animals from 2 to 1,250, and ten from 2,047 down to 3.
  expect found?.breakdown.coefficient.text() == "1/1048576"
}
