// Finds names that may be one animal's, written in two ways. A herd can be any size, so names are
// grouped by keys, and never compared each with each.
import text_search
import unicode
import ./herd { Role }
import ./names
import ./pedigree { Id, Pedigree }

const fewest_letters_for_slip = 5

// Each name that's like another is in some pair, but many that are alike don't make every pair.
pub fn lookalikes(pedigree: Pedigree) -> List<(Text, Text)> {
  animals = pedigree.animals
  ids: List<Id> = List.filled_by(animals.size, id => id)
  words = animals.map(animal => names.plain_words(animal.name))
  outlines = words.map(parts => parts.join(""))

  var pairs = Set<(Id, Id)>()
  for _, group in ids.group_by(id => copy outlines[id]) {
    for id in group[1..] { _ = pairs.add((group[0], id)) }
  }

  // These likenesses are looser, so they don't count between a sire and a dam.
  roles = roles_in(pedigree)
  for group in ids.group_by(id => essentials(animals[id].name)).values() + slip_groups(words) {
    var first_by_role = Map<Role?, Id>()
    for id in group {
      for role, first in first_by_role {
        are_mates = role is not none and roles[id] is not none and role != roles[id]
        if not are_mates and outlines[first] != outlines[id] { _ = pairs.add((first, id)) }
      }

      _ = first_by_role.get_or_insert(roles[id], id)
    }
  }

  var found = List<(Text, Text)>()
  for (one, other) in pairs { found.push((animals[one].name, animals[other].name)) }
  found
}

// An animal that's nobody's parent could be either.
fn roles_in(pedigree: Pedigree) -> List<Role?> {
  var roles: List<Role?> = List.filled(pedigree.animals.size, none)
  for animal in pedigree.animals {
    for role in Role.all {
      if animal.parent(role) is some(parent) { roles[parent] = role }
    }
  }

  roles
}

// The name's words without accents, leading zeros or remarks. A whole name isn't a remark.
fn essentials(name: Str) -> Text {
  folded = text_search.fold(name)
  unremarked = names.plain_words(without_remarks(folded))
  words = if unremarked.is_empty() { names.plain_words(folded) } else { unremarked }
  without_leading_zeros(words.join(" "))
}

fn without_remarks(name: Str) -> Text {
  var kept = List<Char>(), openings = List<Size>()
  for c in name.chars {
    if c is '(' | '[' | '{' { openings.push(kept.size) }
    if c is ')' | ']' | '}' and openings.pop() is some(start) {
      kept.truncate(start)
      kept.push(' ')
    } else {
      kept.push(c)
    }
  }

  kept.map(c => "{c}").join("")
}

fn without_leading_zeros(text: Str) -> Text {
  var kept = "", rest = text
  while not rest.is_empty() {
    (letters, from_number) = unicode.split_prefix_where(rest, c => not c.is_digit())
    (number, after) = unicode.split_prefix_where(from_number, c => c.is_digit())
    var digits = number
    while digits.size > 1 and digits.strip_prefix("0") is some(shorter) { digits = shorter }
    kept.add("{letters}{digits}")
    rest = after
  }

  kept
}

// Takes each name's words, and returns groups of names that are one slip apart.
fn slip_groups(words: [List<Text>]) -> List<List<Id>> {
  // The other words have to be the same, and so does the first letter.
  var by_setting = Map<Text, List<(Id, Text)>>()
  for id, parts in words {
    for at, word in parts {
      if word.char_count() < fewest_letters_for_slip or word.char_list().any(unicode.is_digit) {
        continue
      }

      initial = word.first_chars(1)
      setting = "{parts[..at].join(" ")}/{initial}/{parts[at + 1..].join(" ")}"
      by_setting.get_or_insert(setting, []).push((id, word[initial.size..]))
    }
  }

  var groups = List<List<Id>>()
  for _, members in by_setting {
    if members.size == 1 { continue }
    var by_key = Map<Text, List<Id>>()
    for (id, letters) in members {
      for key in slip_keys(letters) { by_key.get_or_insert(key, []).push(id) }
    }

    for _, group in by_key {
      if group.size > 1 { groups.push(group) }
    }
  }

  groups
}

// Two different runs of letters share a key just if they're one slip apart. A star stands for a
// letter that's changed, or that only the longer has, and a tilde for two in either order.
fn slip_keys(letters: Str) -> List<Text> {
  var keys: List<Text> = ["{letters}*"]
  for (at, letter) in unicode.char_indices(letters) {
    before = letters[..at]
    var after = letters[at..]
    keys.push("{before}*{after}")
    _ = after.next_char()
    keys.push("{before}*{after}")
    if after.next_char() is some(next) {
      keys.push("{before}~{min(letter, next)}{max(letter, next)}{after}")
    }
  }

  keys
}
