// Fits a name on a card.
import ../rules/names { words }

const line_length = 12

// Returns one line or two. A name that's too long loses its middle, since registered names often
// differ only in the tag at the end.
pub fn label_lines(name: Str) -> List<Text> {
  if name.char_count() <= line_length { return [name] }

  parts = words(name)
  for count in reverse 1..parts.size {
    lines: List<Text> = [parts[..count].join(" "), parts[count..].join(" ")]
    if lines.all(line => line.char_count() <= line_length) { return lines }
  }

  letters = name.chars.list().map(letter => "{letter}")
  (first, rest) = (letters[..line_length], letters[line_length..])
  if rest.size <= line_length { return [first.join(""), rest.join("")] }
  [first.join(""), "…{rest[rest.size - line_length + 1..].join("")}"]
}

expect label_lines("Big Timber") == ["Big Timber"]
expect label_lines("Young Strawberry") == ["Young", "Strawberry"]
expect label_lines("Élan Bennett Revolution X51") == ["Élan Bennett", "…olution X51"]
