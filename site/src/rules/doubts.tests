import ./reading
import ./samples { pedigree_of }

fn questioned(text: Str) -> List<Text> {
  :accepted(found) = reading.read(text) else panic("it was refused")
  shared_descriptions(pedigree_of(found.herd, "X"))
}

test "a description is questioned if it joins two animals" {
  name = each("red bull", "neighbor's bull", "not written down", "can't know", "purchased")
  expect questioned("X, S, D\nS, {name}, ?\nD, {name}, ?") == [name]
  expect questioned("X, S, D\nS, ?, {name}\nD, ?, {name}") == [name]
  expect questioned("X, S, D\nS, {name}, ?\nZ, {name}, ?") == []
}

test "a name, a tag or an animal with parents of its own isn't questioned" {
  name = each("Chief", "Bull 12", "No. 12")
  expect questioned("X, S, D\nS, {name}, ?\nD, {name}, ?") == []
  expect questioned("X, S, D\nS, No Doubt, ?\nD, No Doubt, ?\nNo Doubt, Chief, ?") == []
}

test "a breed, or a word that might be a name, is questioned too" {
  name = each("Angus", "Hereford cross", "NaN", "ditto", "natural service")
  expect questioned("X, S, D\nS, {name}, ?\nD, {name}, ?") == [name]
}
