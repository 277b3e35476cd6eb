// Reads the lists of bulls and cows for a mating plan, or says what's wrong with them.
import json { Json }
import ./analysis { most_animals, most_generations }
import ./ceiling { Ceiling }
import ./herd { Herd, Role }
import ./names
import ./pairs { Pair }
import ./quoting

// What the vet has written.
pub data Lists { bulls: Text = "", cows: Text = "", ceiling: Text = "6.25" }

pub Lists is Json

pub table Side | title: Str | most: Int | wrong_role: Role {
  bulls        | "Bulls"    | 30        | :dam
  cows         | "Cows"     | 1000      | :sire
}

// The name is spelled as in the herd. Only a bull can have a limit, and only a cow a choice, which
// is her bull's position in his list.
pub data Entry { line: Size, name: Text, limit: Size? = none, choice: Size? = none }

pub data Roster { bulls: List<Entry>, cows: List<Entry>, ceiling: Ceiling }

pub type Place = list(Side) | line(Side, Size) | ceiling
pub data Fault { place: Place, message: Text }

pub type Listing = faulty(List<Fault>) | sound(Roster)

pub fn Place.text(self) -> Text {
  match self {
    :list(side) => side.title
    :line(side, line) => "{side.title}, line {line}"
    :ceiling => "Ceiling"
  }
}

pub fn Place.line_of(self, side: Side) -> Size? {
  if self is :line(own, line) and own == side { line } else { none }
}

pub fn Roster.too_large(self, pair: Pair) -> Fault {
  (bull, cow) = (@bulls[pair.bull], @cows[pair.cow])
  limits = "{most_animals.with_commas()} animals or {most_generations} generations"
  Fault {
    place: :line(:cows, cow.line),
    message: "{cow.name}’s calf by {bull.name}, on line {bull.line} of the bulls, would have a pedigree of over {limits}.",
  }
}

pub fn read(herd: Herd, lists: Lists) -> Listing {
  known = by_key(herd)
  var reader = Reader {
    most_commas: known.map((key, _) => key.bytes.count(it => it == ',')).max() else 0,
    known,
  }

  bulls = reader.read_list(:bulls, lists.bulls)
  cows = reader.read_list(:cows, lists.cows)
  ceiling = Ceiling.read(lists.ceiling) else {
    message = "Write a percentage from 0 to 100, with two decimals at most."
    return :faulty([Fault { place: :ceiling, message }] + reader.faults)
  }

  if reader.faults.is_empty() {
    :sound(Roster { bulls, cows, ceiling })
  } else {
    :faulty(reader.faults)
  }
}

// An animal that's nobody's parent has no role, and may be in either list.
type Known { name: Text, role: Role? }

fn by_key(herd: Herd) -> Map<Text, Known> {
  var roles = Map<Text, Role?>()
  for name, _ in herd.records {
    _ = roles.get_or_insert(name, none)
    for role in Role.all {
      if herd.parent(name, role) is some(parent) { roles[parent] = role }
    }
  }

  Map.of(roles.keys(), name => (names.key(name), Known { name, role: roles[name] }))
}

type Reader {
  known: Map<Text, Known>,
  // In any one name. It saves trying every cut of a line that has a whole herd on it.
  most_commas: Size,
  listed: Map<Text, (Side, Size)> = Map(),
  // Each bull's position, by his name's key. One whose line is at fault is still in the list.
  bulls: Map<Text, Size> = Map(),
  faults: List<Fault> = [],
}

fn Reader.read_list(edit self, side: Side, text: Str) -> List<Entry> {
  var entries = List<Entry>(), count = 0
  for index, written in text.lines() {
    if names.tidy(written).is_empty() { continue }
    count += 1
    if count > side.most {
      message = "A plan can have {side.most.with_commas()} {side.name} at most."
      @faults.push(Fault { place: :line(side, index + 1), message })
      break
    }

    entry = @read_entry(side, index + 1, written.trim()) catch fault {
      @faults.push(fault)
      continue
    }

    entries.push(entry)
  }

  if count == 0 {
    @faults.push(Fault { place: :list(side), message: "This list is empty." })
  }

  entries
}

fn Reader.read_entry(edit self, side: Side, line: Size, text: Str) -> Entry {
  place = Place.line(side, line)
  (written, rest) = if side == :bulls { @cut_off_limit(text) } else { @cut_off_choice(text) }
  if side == :bulls { @bulls[names.key(written)] = @bulls.size }
  if names.is_unknown(written) {
    fail Fault {
      place,
      message: "“{written}” means unknown. List only animals that the pedigree names.",
    }
  }

  Known { name, role } = @known.get(names.key(written))
    else fail Fault { place, message: "“{written}” isn’t in the pedigree." }
  if @listed.get(name) is some((first_side, first_line)) {
    fail Fault {
      place,
      message: "{name} is already listed, on line {first_line} of the {first_side.name}.",
    }
  }

  if role == side.wrong_role {
    fail Fault {
      place,
      message: "{name} is a {side.wrong_role.name} in the pedigree, so can’t be among the {side.name}.",
    }
  }

  @listed[name] = (side, line)
  if rest.is_empty() { return Entry { line, name } }
  if side == :cows {
    choice = @bulls.get(names.key(rest)) else fail Fault {
      place,
      message: "{name}’s chosen bull, “{rest}”, isn’t in the list of bulls.",
    }

    return Entry { line, name, choice }
  }

  if not names.has_only_digits(rest) {
    fail Fault { place, message: "{name}’s limit is “{rest}”. Write a whole number from 0 up." }
  }

  // A number that's too large to count in could never be reached, so it's as good as no limit.
  Entry { line, name, limit: if rest.to_int() is some(number) { Size.of(number) } else { none } }
}

fn Reader.cut_off_limit(self, text: Str) -> (Text, Text) {
  @cut_after_name(text, name => @knows(name))
}

fn Reader.cut_off_choice(self, text: Str) -> (Text, Text) {
  (name, choice) = @cut_after_name(text, it => @may_be_cow(it))

  // With no cow's name at its start, the line may still be one name, even with a tab in it.
  is_one_name = not @may_be_cow(name) and (@knows(cell(text)) or quoting.of(text) == :quoted)
  if is_one_name { (cell(text), "") } else { (name, choice) }
}

fn Reader.knows(self, name: Str) -> Bool { @known.has(names.key(name)) }

fn Reader.may_be_cow(self, name: Str) -> Bool {
  @known.get(names.key(name)) is some(found) and found.role != Role.sire
}

// A name may have commas of its own, so the longest is taken.
fn Reader.cut_after_name(self, text: Str, is_name: fn(Str) -> Bool) -> (Text, Text) {
  if text.cut('\t') is (name, some(rest)) {
    return (cell(name.trim().strip_suffix(",") else name), cell(rest))
  }

  parts = text.split(',').list()
  var end = parts[..min(parts.size, @most_commas + 1)].join(",").size
  while not is_name(cell(text[..end])) { end = text[..end].find_last(',') else break }
  (cell(text[..end]), cell(text[end..].strip_prefix(",") else ""))
}

fn cell(written: Str) -> Text { names.tidy(quoting.contents(written)) }
