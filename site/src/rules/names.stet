// Decides when two things that someone wrote mean the same animal, or no animal at all.
import unicode

// These stand in for a parent when they're the whole name. They're compared without punctuation.
const placeholders: List<Text> = [
  "na", "nn", "nk", "nil", "none", "null", "missing", "notknown", "notrecorded", "norecord",
  "notregistered", "notavailable", "dontknow", "notsure", "tbd", "commercial", "commercialcow",
  "commercialbull", "gradecow", "gradebull", "multisire", "multiplesires",
]

// These do so anywhere in a name, as in "Unknown Angus bull".
const unknown_words: List<Text> = ["unknown", "unk", "unregistered", "unrecorded", "unnamed"]

// Trims a name, makes each run of blanks one space, and drops characters that can't be seen.
pub fn tidy(written: Str) -> Text {
  var visible = ""
  for c in written.chars {
    if unicode.is_default_ignorable(c) { continue }
    visible.push_char(if unicode.trim("{c}").is_empty() { ' ' } else { c })
  }

  words(visible).join(" ")
}

// Names with the same key are one animal. A phone may curl an apostrophe that a spreadsheet
// doesn't.
pub fn key(name: Str) -> Text { unicode.name_key(name.replace("’", "'")) }

// Names with the same outline may be one animal, written in two ways.
pub fn outline(name: Str) -> Text { plain_words(name).join("") }

pub fn is_unknown(name: Str) -> Bool {
  parts = plain_words(name)
  whole = parts.join("")
  whole.bytes.all(byte => byte == '0')
    or placeholders.has(whole)
    or parts.any(part => is_unknown_word(part))
}

fn is_unknown_word(word: Str) -> Bool {
  unknown_words.any(marker => {
    rest = word.strip_prefix(marker) else return false
    rest is "sire" | "dam" | "bull" | "cow" or rest.bytes.all(byte => byte.is_digit())
  })
}

// The runs of letters and digits, in lower case.
pub fn plain_words(name: Str) -> List<Text> {
  var plain = ""
  for c in key(name).chars {
    plain.push_char(if unicode.is_letter(c) or unicode.is_digit(c) { c } else { ' ' })
  }

  words(plain)
}

pub fn words(text: Str) -> List<Text> {
  var found = List<Text>()
  for word in text.split(' ') {
    if not word.is_empty() { found.push(word) }
  }

  found
}

expect is_unknown(
  each("", "?", "??", "—", "0", "000", "N/A", "Not known", "Unknown bull", "unk. 2")
)

expect is_unknown(each("Unknown1", "UnknownSire", "UNK_DAM")) and not is_unknown("Unkas")
expect not is_unknown(each("007", "10", "X", "Nan", "Chunk", "Étoile", "牛"))
expect tidy(" Big\u{a0} Sky\u{200b} ") == "Big Sky"
