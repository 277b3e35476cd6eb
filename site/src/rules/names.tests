import ./analysis { analyze }
import ./reading

// X's parents are half siblings if these two sires are one bull, and otherwise they're strangers.
fn coefficient_with_grandsires(first: Str, second: Str) -> Text? {
  :accepted(found) = reading.read("X, S, D\nS, {first}, M1\nD, {second}, M2") else return none
  analyze(found.herd, "X")?.breakdown.coefficient.text()
}

fn joins_families(name: Str) -> Bool { coefficient_with_grandsires(name, name) != "0" }

test "no way of writing that a parent is unknown joins two families" {
  phrases: List<Text> = [
    "", "?", "-", "0", "N/A", "#N/A", "n.k.", "NN", "nil", "none", "null", "missing", "(blank)",
    "TBD", "don't know", "don’t remember", "do not know", "no idea", "not sure", "multi-sire",
    "multiple sires", "commercial", "commercial cow", "commercial bull", "commercial Angus heifer",
    "grade", "grade cow", "grade bull", "unknown", "Unknown 1", "UnknownSire2", "unkown", "unk",
    "unregistered", "unregistered Angus", "un-registered", "non-registered", "not registered",
    "never registered", "unreg", "unreg. bull", "unrecorded", "unnamed", "unidentified", "unlisted",
    "unavailable", "not known", "not recorded", "not available", "not listed", "NotListed",
    "not listed 2", "sire not listed", "not given", "none given", "not stated", "not on file",
    "not in the records", "not yet known", "no record", "no records", "no record of sire",
    "no papers", "Angus (no papers)", "without papers", "no name", "no ID", "no info", "no sire",
  ]
  expect phrases.filter(phrase => joins_families(phrase)) == []
  expect phrases.filter(phrase => joins_families(" ({phrase.upper_ascii()}).")) == []
}

// Taking a real bull for an unknown one would hide his loops.
test "a name that only resembles a word for unknown is still one animal" {
  real: List<Text> = [
    "No Doubt", "No. 12", "Tag No 7", "Reg No 4410", "Not Guilty", "Forget Me Not", "Nonesuch",
    "Notable", "Nordic", "Nostalgia", "Unanimous", "Uncle Sam", "Unkas", "Union", "Record",
    "Track Record", "Missing Link", "NA 12", "Nile", "Grade A", "Commercial cow 12", "red bull",
    "007", "10", "牛",
  ]
  expect real.filter(name => coefficient_with_grandsires(name, name) != "1/8") == []
}

test "case, blanks and how an accent was typed don't hide a loop" {
  expect coefficient_with_grandsires(
    "Étoile 12",
    each("étoile 12", "E\u{301}TOILE  12", "Étoile\u{a0}12\u{200b}"),
  ) == "1/8"
  expect coefficient_with_grandsires("Étoile 12", each("Étoile-12", "Étoile 120")) == "0"
}

test "a program's code, a slip of the finger or a pasture of bulls isn't one animal" {
  phrases: List<Text> = [
    "-1", "-999", "#REF!", "#VALUE!", "#NAME?", "xxx", "U/K", "N/R", "n.d.", "TBA", "idk", "dunno",
    "unkonwn", "unknwon", "?1", "? bull", "sire?", "N/A bull", "none 1", "don't know 2",
    "multi-sire group 2", "can't remember", "wasn't recorded", "desconocido", "inconnue",
  ]
  expect phrases.filter(phrase => joins_families(phrase)) == []

  real: List<Text> = ["UK 123456", "Nr 12", "ND 4410", "12?", "#12", "12-1", "XX 9", "Ref", "Known"]
  expect real.filter(name => coefficient_with_grandsires(name, name) != "1/8") == []
}

test "a word for unknown still means that with a number or a kind of animal" {
  word = each("?", "N/A", "none", "missing", "blank", "TBD", "don't know", "not listed", "unk")
  kind = each("bull", "cow", "sire", "dam")
  phrases: List<Text> = [
    "{word} 2",
    "{word} #17",
    "{word} {kind}",
    "{kind} {word}",
    "{word} {kind} 3",
  ]
  expect phrases.filter(phrase => joins_families(phrase)) == []
}

test "the word unknown can have any one slip in it" {
  word = "unknown"
  var slips = List<Text>()
  for at in 0..word.size {
    (before, letter, after) = (word[..at], word[at..at + 1], word[at + 1..])
    slips.push("{before}{after}")
    if not after.is_empty() { slips.push("{before}{after[..1]}{letter}{after[1..]}") }
    for other in "abcdefghijklmnopqrstuvwxyz".chars {
      slips += ["{before}{other}{after}", "{before}{letter}{other}{after}"]
    }
  }

  expect slips.filter(slip => joins_families(slip)) == []
}

test "a number is a tag just when it's above zero" (number: i32) {
  expect joins_families("{number}") == (number > 0)
}
