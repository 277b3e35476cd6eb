// Generated records of cattle, and a plain model of what reading them should give. What's expected
// comes from the records alone, without any of the reader's code.
import random { Rng }
import ./herd { Role }
import ./reading { Reading }

// An animal is a position in this list. Bulls are even, and cows are odd.
pub const cattle: List<Text> = [
  "Duke", "Rose", "1", "2", "#12", "Étoile", "Big Sky Duke", "Rose 4", "Duke, Jr.", "Ed's Pride",
  "No Doubt", "007", "Duke-12", "Tag No 7", "# 40", "# B7 Belle",
]

pub data Record { animal: Int, sire: Int?, dam: Int? }

pub fn Record.parent(self, role: Role) -> Int? {
  if role == :sire { @sire } else { @dam }
}

// Each parent is an earlier animal. Some have no line, and some have two, with different gaps.
pub fn sound_records(edit rng: Rng) -> List<Record> {
  var records = List<Record>()
  for animal in 2..cattle.size {
    (sire, dam) = (2 * rng.below(animal / 2), 2 * rng.below(animal / 2) + 1)
    for _ in 0..(if animal == 2 { 1 } else { rng.below(3) }) {
      records.push(Record { animal, sire: usually(edit rng, sire), dam: usually(edit rng, dam) })
    }
  }

  rng.shuffle(edit records)
  records
}

fn usually(edit rng: Rng, animal: Int) -> Int? {
  if rng.below(4) == 0 { none } else { animal }
}

// Puts any animal at all in the place of a parent or two.
pub fn add_slips(edit rng: Rng, edit records: List<Record>) {
  for _ in 0..=rng.below(2) {
    edit record = records[rng.below(records.size)]
    wrong = rng.below(cattle.size)
    if (wrong % 2 == 0) == (rng.below(5) > 0) { record.sire = wrong } else { record.dam = wrong }
  }
}

fn squeezed(name: Str) -> Text {
  name.lower_ascii().replace("’", "'").replace(",", "").replace(" ", "")
}

pub fn number_of(name: Str) -> Int {
  if name.strip_prefix("R")?.to_int() is some(number) { return number }
  cattle.find_where(known => squeezed(known) == squeezed(name))
    else panic("no such name was written")
}

fn parents_given(records: [Record], animal: Int, role: Role) -> List<Int> {
  records.filter(record => record.animal == animal).filter_map(record => record.parent(role))
}

pub fn expect_herd(reading: Reading, records: [Record]) {
  expect reading is :accepted(_)
  :accepted(found) = reading else return

  var spellings = Set.of(found.herd.records.keys())
  expect found.herd.records.size == Set.of(records.map(record => record.animal)).size
  for name, _ in found.herd.records {
    expect records.any(record => record.animal == number_of(name))
    for role in Role.all {
      parent = found.herd.parent(name, role)
      expect parent.map(known => number_of(known))
        == parents_given(records, number_of(name), role).first()
      if parent is some(known) { _ = spellings.add(known) }
    }
  }

  // Two spellings in the herd would be two animals.
  var numbers = Set<Int>()
  for name in spellings { expect numbers.add(number_of(name)) }
}

pub fn has_circle(records: [Record]) -> Bool {
  // Strike out the records whose parents have none left. Only a circle can stop that.
  var left: List<Record> = records
  for _ in records {
    left = left.filter(child => left.any(it => it.animal == child.sire or it.animal == child.dam))
  }

  not left.is_empty()
}

pub fn disagree(records: [Record]) -> Bool {
  records.any(it => Role.all.any(role => Set.of(parents_given(records, it.animal, role)).size > 1))
}

pub fn mix_sexes(records: [Record]) -> Bool {
  records.any(one => one.sire is not none and records.any(other => other.dam == one.sire))
}

// A record with the numbers of its animal, its sire and its dam.
pub data Numbered { record: Record, numbers: List<Int?> }

pub fn Numbered.animals(self) -> List<Int?> { [@record.animal, @record.sire, @record.dam] }

// A bull and a cow may share a number. A slip is a wrong or blank number, or a parent's other name.
pub fn numbered_lines(edit rng: Rng) -> List<Numbered> {
  share = 1 + rng.below(2)
  var lines = sound_records(edit rng).map(record => {
    animals: List<Int?> = [record.animal, record.sire, record.dam]
    Numbered { record, numbers: animals.map(animal => animal.map(it => 500 + it / share)) }
  })

  for _ in 0..rng.below(3) {
    edit line = lines[rng.below(lines.size)]
    place = rng.below(3)
    match rng.below(4) {
      0 => line.record.sire = line.record.sire.map(it => 100 + it)
      1 => line.record.dam = line.record.dam.map(it => 100 + it)
      else => if line.animals()[place] is not none {
        line.numbers[place] = usually(edit rng, 500 + rng.below(20))
      }
    }
  }

  lines
}
