import random
import ./outcomes { cut, problems_in }
import ./reading { read }
import ./records { expect_herd, sound_records }
import ./samples { accept }
import ./writing { Column, herd_book, one_of, sheet_of }

const with_notes = """
  Animal,Sire,Dam,Notes
  Rusty,Boone,Hazel,"calm
  sold in May"
  Boone,Chief,Dolly,hip 52"
  Hazel,Chief,?,
  """

test "a note may have an inch mark, or a line break between quotes" {
  expect accept(with_notes).herd
    == accept("Rusty,Boone,Hazel\nBoone,Chief,Dolly\nHazel,Chief,?").herd
}

test "lines keep their numbers below a note that has a line break" {
  reading = read(with_notes.replace("Boone,Chief", "Boone,Rusty"))
  expect reading is :circular(_) and reading.faulty_lines() == [2, 4]
}

test "a quote that would take in an animal's line is refused" {
  expect problems_in(with_notes.replace("sold in May\"\n", "")) == [
    "2: A quotation mark is out of place. It runs on over line 3, which could be an animal’s. Close it, or put the note on one line.",
  ]
}

test "a quote that never closes is refused on its own line, and hides none" {
  later = each("calm", `"calm"`, `52" hip`, `""`)
  expect cut("Animal,Sire,Dam,Notes\nX,S,D,\"calm\nS,A,B,{later}") == ["S/A/B", "bad 2"]
  expect cut("Animal,Sire,Dam,Notes,More\nX,S,D,\"a\nb\",\"c\nS,A,B") == ["S/A/B", "bad 3"]
}

test "a quote can't run on over an animal's line, however that's written" {
  hidden = each(
    "S,A,B\nsold",
    "S,A,B",
    "S,,\n",
    "S; A; B\n",
    "S\tA\tB\t52",
    "S,A,B,big, hip 52",
    "# 40,A,B\n",
  )
  expect cut("Animal,Sire,Dam,Notes\nX,S,D,\"calm\n{hidden}\"") == ["bad 2"]
  expect cut("Animal,Sire,Dam,\"Notes\n{hidden}\"") == ["bad 1"]
}

test "a quote can't run on over a narrower sheet" {
  expect cut("Lot,Sex,ID,Sire,Dam,Notes\n1,M,X,S,D,\"calm\nID,Sire,Dam,Notes\nS,A,B,52\"")
    == ["bad 2"]
}

test "a quote can't hide an animal where the notes come before a name" {
  expect cut("Notes,Animal,Sire,Dam\n\"calm,X,S,D\nhip 52\",S,A,B") == ["bad 2"]
  expect cut("Animal,Notes,Sire,Dam\nX,\"calm,S,D\nS,hip 52\",A,B") == ["bad 2"]
  expect cut("Animal,Notes,Sire,Dam\nX,\"calm\nS,hip 52\",A,B") == ["bad 2"]
  expect cut("Sire,Dam,Notes,Animal\nS,D,\"calm\nA,B,hip 52\",S") == ["bad 2"]
  expect cut("Lot,Notes,ID,Sire,Dam\n1,\"calm\nsold,X,S,D\n2,hip 52\",S,A,B") == ["bad 2"]
  expect cut("Sire,Dam,Notes,Animal\nS,D,\"calm, polled\nsold\",X") == ["X/S/D"]
}

test "the cells after a note don't make its last line an animal's" {
  note = each("\"calm\nsold\"", "\"calm, red, polled\nsold, in May\"")
  expect cut("Animal,Sire,Dam,Notes,Sex,\"Birth\nyear\"\nX,S,D,{note},M,2020\noops")
    == ["X/S/D", "bad 5"]
  expect cut("Notes,Animal,Sire,Dam\n{note},X,S,D") == ["X/S/D"]
}

test "a quotation mark after a comma opens no quote between tabs" {
  expect cut("Notes\tID\tSire\tDam\ncalm, \"big\tX\tS\tD\nID\tSire\tDam\tNotes\nS\tA\tB\t52\"")
    == ["X/S/D", "S/A/B"]
}

test "a name can't have a stray quote or a line break" {
  expect cut(each(`X,S",D`, `X,S,"D,hip 52" tall`, "X,S,\"D\nE\"")) == ["bad 1"]
  expect cut(`X,"Big ""Red""",D`) == [`X/Big "Red"/D`]
}

test "stray quotes in notes never make an animal's line vanish" (seed: u32) {
  var rng = random.new(seed)
  records = sound_records(edit rng)
  var notes: List<Text> = List.filled(records.size, "calm")
  notes[rng.below(notes.size)] = one_of(edit rng, [`"calm`, `"`, "\"calm\nsold"])
  notes[rng.below(notes.size)] = one_of(edit rng, [`hip 52"`, `"`, `52" hip`])
  var columns = herd_book(edit rng, records).filter(column => column.title.ends_with("ID"))
  columns.insert(rng.below(columns.size + 1), Column { title: "Notes", cells: notes })

  reading = read(sheet_of(columns).replace(",", one_of(edit rng, [",", ", ", ";", "\t"])))
  if reading.faulty_lines().is_empty() { expect_herd(reading, records) }
}
