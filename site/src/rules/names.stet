// Decides when two things that someone wrote mean the same animal, or no animal at all.
import unicode

// These stand in for a parent, alone or with a kind of animal or a number. They're compared without
// punctuation.
const placeholders: List<Text> = [
  "nil", "none", "null", "missing", "blank", "dontknow", "dontremember", "cantremember", "dunno",
  "wasntrecorded", "tbd",
]

// With a number these may be a tag, as "UK 123456" and "Commercial cow 12" are.
const unnumbered_placeholders: List<Text> = [
  "na", "nd", "nk", "nn", "nr", "uk", "idk", "tba", "xx", "xxx", "xxxx", "commercial",
  "commercialcow", "commercialbull", "grade", "gradecow", "gradebull",
]

const spreadsheet_errors: List<Text> = ["#ref!", "#value!", "#name?", "#num!", "#div/0!", "#error!"]

// Any denial and any of the things denied do so anywhere in a name, as one word or as two. That
// covers "Unknown Angus bull", "unreg", "sire not listed" and "no papers". A denial alone doesn't,
// since "No Doubt" is a bull and "No. 12" is an ear tag.
const denials: List<Text> = ["no", "not", "non", "none", "never", "without", "un"]

const things_denied: List<Text> = [
  "applicable", "available", "certain", "dam", "data", "details", "determined", "documented",
  "entered", "file", "found", "given", "history", "id", "idea", "identified", "info", "information",
  "know", "known", "listed", "name", "named", "paper", "papered", "papers", "paperwork", "pedigree",
  "provided", "record", "recorded", "records", "reg", "regd", "registered", "registration",
  "reported", "sire", "specified", "stated", "sure", "tag", "tagged", "traceable", "traced",
]

// These may come between the two, as in "not on file".
const fillers: List<Text> = ["on", "in", "the", "yet"]

// Other forms of "unknown", which also count anywhere in a name.
const unknown_words: List<Text> = [
  "unk", "unkn", "unkwn", "unknwn", "unkown", "uknown", "desconocido", "desconocida", "inconnu",
  "inconnue", "unbekannt",
]

const kinds: List<Text> = ["sire", "dam", "bull", "cow", "heifer"]

const vague_words: List<Text> = [
  "ai", "bought", "cleanup", "commercial", "crossbred", "forgot", "forgotten", "illegible", "lost",
  "missing", "other", "pending", "purchased", "unclear", "unreadable", "various", "cross", "ditto",
  "foundation", "nan", "same", "service", "stray",
]

const breeds: List<Text> = [
  "angus", "baldy", "beefmaster", "brahman", "brangus", "charolais", "gelbvieh", "hereford",
  "holstein", "jersey", "limousin", "longhorn", "shorthorn", "simmental", "wagyu",
]

// Trims a name, makes each run of blanks one space, and drops characters that can't be seen.
pub fn tidy(written: Str) -> Text {
  var visible = ""
  for c in written.chars {
    if unicode.is_default_ignorable(c) { continue }
    visible.push_char(if is_blank(c) { ' ' } else { c })
  }

  words(visible).join(" ")
}

pub fn is_blank(c: Char) -> Bool { unicode.trim("{c}").is_empty() }

// Names with the same key are one animal. A phone may curl an apostrophe that a spreadsheet
// doesn't.
pub fn key(name: Str) -> Text { unicode.name_key(name.replace("’", "'")) }

// Names with the same outline may be one animal, written in two ways.
pub fn outline(name: Str) -> Text { plain_words(name).join("") }

pub fn is_unknown(name: Str) -> Bool {
  parts = plain_words(name)
  is_code(key(name), parts)
    or is_placeholder(key(name), parts)
    or says_unknown(parts)
    or is_unrecorded_stock(parts)
}

// What a program writes for a missing value. Punctuation alone counts too.
fn is_code(written: Str, parts: [Text]) -> Bool {
  parts.all(part => part.bytes.all(byte => byte == '0'))
    or (written.strip_prefix("-") is some(number) and has_only_digits(number))
    or spreadsheet_errors.has(written)
}

fn is_placeholder(written: Str, parts: [Text]) -> Bool {
  numbered = parts.filter(part => not kinds.has(part))
  bare = numbered.filter(part => not has_only_digits(part)).join("")

  // "? 2" is the second unknown, but "12?" is probably tag 12.
  (before_question, after_question) = written.cut('?')
  unnumbered_placeholders.has(numbered.join(""))
    or placeholders.has(bare)
    or (bare == "na" and written.contains("n/a"))
    or (bare.is_empty() and after_question is not none and not has_digit(before_question))
}

fn says_unknown(parts: [Text]) -> Bool {
  parts.any(part => is_one_of(part, unknown_words) or is_one_slip_from(part, "unknown"))
    or has_denial(parts.filter(part => not fillers.has(part)))
}

// A slip adds, drops or changes a letter, or swaps two that are neighbors.
fn is_one_slip_from(typed: [u8], meant: [u8]) -> Bool {
  var a = typed, b = meant
  while not a.is_empty() and a.first() == b.first() { (a, b) = (a[1..], b[1..]) }
  while not a.is_empty() and a.last() == b.last() { (a, b) = (a[..a.size - 1], b[..b.size - 1]) }
  max(a.size, b.size) == 1 or (a.size == 2 and a.reversed() == b)
}

fn has_denial(parts: [Text]) -> Bool {
  for at, part in parts {
    for denial in denials {
      rest = part.strip_prefix(denial) else continue
      if is_one_of(rest, things_denied) { return true }
      if rest.is_empty() and parts.get(at + 1) is some(next) and is_one_of(next, things_denied) {
        return true
      }
    }
  }

  false
}

// The word may run on into a kind of animal or a number, as in "UnknownSire2".
fn is_one_of(word: Str, stems: [Text]) -> Bool {
  stems.any(stem => {
    rest = word.strip_prefix(stem) else return false
    has_only_digits(rest)
      or kinds.any(kind => rest.strip_prefix(kind) is some(number) and has_only_digits(number))
  })
}

pub fn has_digit(text: Str) -> Bool { text.bytes.any(byte => byte.is_digit()) }
pub fn has_only_digits(text: Str) -> Bool { text.bytes.all(byte => byte.is_digit()) }

// "Commercial Angus cow" could be any of them, but "Commercial cow 12" is one. A multi-sire group
// is never one bull, even with a number.
fn is_unrecorded_stock(parts: [Text]) -> Bool {
  whole = parts.join("")
  if whole.starts_with("multisire") or whole.starts_with("multiplesire") { return true }
  parts.size > 1 and parts[0] is "commercial" | "grade" and kinds.has(parts[parts.size - 1])
}

// No list has every way to say "unknown", so this is a looser test, for a warning. A number makes
// it a tag.
pub fn may_be_description(name: Str) -> Bool {
  not has_digit(name) and plain_words(name).any(word => is_descriptive(word))
}

// The opposite doubt: it counts as unknown, but has a number or a word that may be a name.
pub fn may_hide_name(written: Str) -> Bool {
  parts = plain_words(written)
  if has_digit(written) {
    return is_unknown(written) and not is_code(key(written), parts)
  }

  says_unknown(parts) and not parts.all(word => {
    is_descriptive(word) or says_unknown([word]) or fillers.has(word) or word is "do" | "of"
  })
}

fn is_descriptive(word: Str) -> Bool {
  denials.has(word)
    or things_denied.has(word)
    or kinds.has(word)
    or vague_words.has(word)
    or breeds.has(word)
}

// The runs of letters and digits, in lower case.
pub fn plain_words(name: Str) -> List<Text> {
  var plain = ""
  for c in key(name).chars {
    plain.push_char(if unicode.is_letter(c) or unicode.is_digit(c) { c } else { ' ' })
  }

  words(plain)
}

pub fn words(text: Str) -> List<Text> {
  var found = List<Text>()
  for word in text.split(' ') {
    if not word.is_empty() { found.push(word) }
  }

  found
}

expect is_unknown(
  each("", "?", "??", "—", "0", "000", "N/A", "Not known", "Unknown bull", "unk. 2")
)

expect is_unknown(each("Unknown1", "UnknownSire", "UNK_DAM")) and not is_unknown("Unkas")
expect not is_unknown(each("007", "10", "X", "Nan", "Chunk", "Étoile", "牛"))
expect tidy(" Big\u{a0} Sky\u{200b} ") == "Big Sky"
