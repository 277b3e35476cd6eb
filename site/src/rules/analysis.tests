import ./samples { accept, tree_of_2500, tree_of_2501 }

test "the limit on animals counts one pedigree, and not the whole herd" {
  herd = accept(tree_of_2501()).herd
  expect analyze(herd, "1") is none
  expect analyze(herd, "100")?.pedigree.animals.size == 31
}

test "a pedigree of just 2,500 animals is taken apart, and a repeated one counts once" {
  set_time_limit(120s)
  found = analyze(accept(tree_of_2500()).herd, "1")
  expect found?.pedigree.animals.size == 2500
  expect found?.breakdown.coefficient.text() == "1/1048576"
}
