// Writes generated records out, and reads them back.
import random
import ./herd { Role }
import ./reading { read }
import ./records {
  Record, add_slips, cattle, disagree, expect_herd, has_circle, mix_sexes, number_of, sound_records,
}
import ./writing { Style, cell, write }

test "each line's parents reach the herd, whatever the order, separator or heading" (seed: u32) {
  var rng = random.new(seed)
  records = sound_records(edit rng)
  for style in Style.all {
    expect_herd(read(write(edit rng, records, style).0), records)
  }
}

test "an animal with no known parents is never dropped" (seed: u32) {
  var rng = random.new(seed)
  founders = List.filled_by(cattle.size, animal => Record { animal, sire: none, dam: none })
  for style in Style.all {
    expect_herd(read(write(edit rng, founders, style).0), founders)
  }
}

test "lines that are added to a spreadsheet's may each have their own separator" (seed: u32) {
  var rng = random.new(seed), lines: List<Text> = ["Animal\tSire\tDam"]
  records = sound_records(edit rng)
  styles = Style.all.filter(style => style.has_mark())
  for record in records {
    style = styles[rng.below(styles.size)]
    animals: List<Int?> = [record.animal, record.sire, record.dam]
    lines.push(animals.map(animal => cell(edit rng, style, animal)).join(style.gap))
  }

  expect_herd(read(lines.join("\n")), records)
}

test "a blank parent between spaces is refused, and never filled from a name" (seed: u32) {
  var rng = random.new(seed)
  records = sound_records(edit rng)
  text = write(edit rng, records, :columns).0
  for parent in records.flat_map(record => Role.all.filter_map(role => record.parent(role))) {
    name = cell(edit rng, :columns, parent)
    for line in [name, "{name}      ", "{name}   ?"] {
      expect read("{text}\n{line}") is :unreadable(_)
    }
  }
}

test "a slip is refused just when it makes a circle or a contradiction" (seed: u32) {
  var rng = random.new(seed)
  for style in Style.all {
    var records = sound_records(edit rng)
    add_slips(edit rng, edit records)
    (text, by_line) = write(edit rng, records, style)
    reading = read(text)
    match reading {
      :circular(links) => {
        expect not links.is_empty()
        for at, link in links {
          expect by_line[link.line].animal == number_of(link.child)
          expect by_line[link.line].parent(link.role) == number_of(link.parent)
          expect link.parent == links[(at + 1) % links.size].child
        }
      }
      // A circle goes unshown only if the lines disagree about who a parent was.
      :unreadable(_) => expect disagree(records) or (mix_sexes(records) and not has_circle(records))
      else => {
        expect not (has_circle(records) or disagree(records) or mix_sexes(records))
        expect_herd(reading, records)
      }
    }
  }
}
