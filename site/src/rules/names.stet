// Decides when two things that someone wrote mean the same animal, or no animal at all.
import unicode

// These stand in for a parent when they're the whole name. They're compared without punctuation.
const placeholders: List<Text> = [
  "na", "nn", "nk", "nil", "none", "null", "missing", "blank", "dontknow", "dontremember", "tbd",
  "commercial", "commercialcow", "commercialbull", "grade", "gradecow", "gradebull", "multisire",
  "multisires", "multiplesire", "multiplesires",
]

// Any denial and any of the things denied do so anywhere in a name, as one word or as two. That
// covers "Unknown Angus bull", "unreg", "sire not listed" and "no papers". A denial alone doesn't,
// since "No Doubt" is a bull and "No. 12" is an ear tag.
const denials: List<Text> = ["no", "not", "non", "none", "never", "without", "un"]

const things_denied: List<Text> = [
  "applicable", "available", "certain", "dam", "data", "details", "determined", "documented",
  "entered", "file", "found", "given", "history", "id", "idea", "identified", "info", "information",
  "know", "known", "listed", "name", "named", "paper", "papered", "papers", "paperwork", "pedigree",
  "provided", "record", "recorded", "records", "reg", "regd", "registered", "registration",
  "reported", "sire", "specified", "stated", "sure", "tag", "tagged", "traceable", "traced",
]

// These may come between the two, as in "not on file".
const fillers: List<Text> = ["on", "in", "the", "yet"]

// Short forms and misspellings of "unknown", which also count anywhere in a name.
const unknown_words: List<Text> = ["unk", "unkn", "unkwn", "unknwn", "unkown", "uknown"]

const kinds: List<Text> = ["sire", "dam", "bull", "cow", "heifer"]

const vague_words: List<Text> = [
  "ai", "bought", "cleanup", "commercial", "crossbred", "forgot", "forgotten", "illegible", "lost",
  "missing", "other", "pending", "purchased", "unclear", "unreadable", "various",
]

// Trims a name, makes each run of blanks one space, and drops characters that can't be seen.
pub fn tidy(written: Str) -> Text {
  var visible = ""
  for c in written.chars {
    if unicode.is_default_ignorable(c) { continue }
    visible.push_char(if unicode.trim("{c}").is_empty() { ' ' } else { c })
  }

  words(visible).join(" ")
}

// Names with the same key are one animal. A phone may curl an apostrophe that a spreadsheet
// doesn't.
pub fn key(name: Str) -> Text { unicode.name_key(name.replace("’", "'")) }

// Names with the same outline may be one animal, written in two ways.
pub fn outline(name: Str) -> Text { plain_words(name).join("") }

pub fn is_unknown(name: Str) -> Bool {
  parts = plain_words(name)
  whole = parts.join("")
  whole.bytes.all(byte => byte == '0')
    or placeholders.has(whole)
    or parts.any(part => is_one_of(part, unknown_words))
    or has_denial(parts.filter(part => not fillers.has(part)))
    or is_unrecorded_stock(parts)
}

fn has_denial(parts: [Text]) -> Bool {
  for at, part in parts {
    for denial in denials {
      rest = part.strip_prefix(denial) else continue
      if is_one_of(rest, things_denied) { return true }
      if rest.is_empty() and parts.get(at + 1) is some(next) and is_one_of(next, things_denied) {
        return true
      }
    }
  }

  false
}

// The word may run on into a kind of animal or a number, as in "UnknownSire2".
fn is_one_of(word: Str, stems: [Text]) -> Bool {
  stems.any(stem => {
    rest = word.strip_prefix(stem) else return false
    has_only_digits(rest)
      or kinds.any(kind => rest.strip_prefix(kind) is some(number) and has_only_digits(number))
  })
}

pub fn has_digit(text: Str) -> Bool { text.bytes.any(byte => byte.is_digit()) }
fn has_only_digits(text: Str) -> Bool { text.bytes.all(byte => byte.is_digit()) }

// "Commercial Angus cow" could be any of them, but "Commercial cow 12" is one.
fn is_unrecorded_stock(parts: [Text]) -> Bool {
  parts.size > 1 and parts[0] is "commercial" | "grade" and kinds.has(parts[parts.size - 1])
}

// No list has every way to say "unknown", so this is a looser test, for a warning. A number makes
// it a tag.
pub fn may_be_description(name: Str) -> Bool {
  not has_digit(name) and plain_words(name).any(word => {
    denials.has(word) or things_denied.has(word) or kinds.has(word) or vague_words.has(word)
  })
}

// The runs of letters and digits, in lower case.
pub fn plain_words(name: Str) -> List<Text> {
  var plain = ""
  for c in key(name).chars {
    plain.push_char(if unicode.is_letter(c) or unicode.is_digit(c) { c } else { ' ' })
  }

  words(plain)
}

pub fn words(text: Str) -> List<Text> {
  var found = List<Text>()
  for word in text.split(' ') {
    if not word.is_empty() { found.push(word) }
  }

  found
}

expect is_unknown(
  each("", "?", "??", "—", "0", "000", "N/A", "Not known", "Unknown bull", "unk. 2")
)

expect is_unknown(each("Unknown1", "UnknownSire", "UNK_DAM")) and not is_unknown("Unkas")
expect not is_unknown(each("007", "10", "X", "Nan", "Chunk", "Étoile", "牛"))
expect tidy(" Big\u{a0} Sky\u{200b} ") == "Big Sky"
