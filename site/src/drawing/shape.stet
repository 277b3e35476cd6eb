// The size of the cards on a chart, and how a name fits on one.
import ../rules/names { words }

const padding = 16.0

// Roomy cards have two lines. Slim ones have one, and suit a chart with many animals in a column.
// Stacked ones take their place where names are long, and have two tight lines.
pub table Style | height: F64 | row_gap: F64 | column_gap: F64 | most_letters: Int
    | letter_width: F64 {
  roomy   | 42.0 | 46.0 | 54.0 | 18 | 7.8
  slim    | 24.0 | 10.0 | 70.0 | 30 | 7.8
  stacked | 34.0 | 6.0  | 38.0 | 20 | 7.0
}

const most_letters_unstacked = 20

pub fn tight_style(names: [Text]) -> Style {
  if longest(names) > most_letters_unstacked { :stacked } else { :slim }
}

pub data Shape { style: Style, letters: Int }

// The cards are as wide as the longest of these names needs, up to a point.
pub fn Shape.new(style: Style, names: [Text]) -> Shape {
  needed = names.map(name => if style == :slim { name.char_count() } else { longest(in_two(name)) })
  Shape { style, letters: (needed.max() else 0).clamp(11, style.most_letters) }
}

pub fn Shape.width(self) -> F64 { F64(@letters) * @style.letter_width + padding }
pub fn Shape.height(self) -> F64 { @style.height }
pub fn Shape.row_height(self) -> F64 { @style.height + @style.row_gap }
pub fn Shape.left_of(self, column: Int) -> F64 { F64(column) * (@width() + @style.column_gap) }

pub fn Shape.label(self, name: Str) -> List<Text> {
  if @style == :slim or name.char_count() <= @letters { return [shortened(name, @letters)] }
  in_two(name).map(line => shortened(line, @letters))
}

// Breaks a name at the space that's nearest its middle, if it has one.
fn in_two(name: Str) -> List<Text> {
  parts = words(name)
  var best: List<Text> = [name]
  for count in 1..parts.size {
    lines: List<Text> = [parts[..count].join(" "), parts[count..].join(" ")]
    if longest(lines) < longest(best) { best = lines }
  }

  best
}

fn longest(lines: [Text]) -> Int { lines.map(line => line.char_count()).max() else 0 }

// A line loses its middle, since registered names often differ only in the tag at the end.
fn shortened(line: Str, most: Int) -> Text {
  letters = line.chars.list().map(letter => "{letter}")
  if letters.size <= most { return line }
  "{letters[..(most - 1) / 2].join("")}…{letters[letters.size - most / 2..].join("")}"
}

expect Shape(:roomy, []).label("Big Timber") == ["Big Timber"]

expect Shape(:roomy, ["EXAR Precision 3000"]).label("EXAR Precision 3000")
  == ["EXAR", "Precision 3000"]

expect Shape(:slim, []).label("Élan Bennett Revolution X51") == ["Élan …n X51"]

// A calf is named after both its parents, and mustn't make every card twice as wide.
expect Shape(:stacked, ["a Three Forks Final Design 201B × Three Forks Blackcap 14C calf"]).letters
  == 20
