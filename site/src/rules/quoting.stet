// Quotation marks in a spreadsheet's cells. Only one that begins a cell opens a quote.
import csv

// A stray mark, as in `hip 52"` or `"Red" to us`, is part of the text.
pub type Quoting = plain | quoted | stray | unclosed

pub fn of(cell: Str) -> Quoting {
  inside = cell.trim().strip_prefix(`"`) else return if cell.has('"') { :stray } else { :plain }
  after = after_closing(inside) else return :unclosed
  if after.is_empty() { :quoted } else { :stray }
}

pub fn contents(cell: Str) -> Text {
  if of(cell) != :quoted { return cell }
  trimmed = cell.trim()
  trimmed[1..trimmed.size - 1].replace(`""`, `"`)
}

// Returns the first row's cells as they're written. It ends at a line break that isn't quoted.
pub fn first_row(text: Str, separators: [csv.Separator]) -> List<Str> {
  from text

  var cells = List<Str>(), rest = text
  loop {
    var end = quoted_size(rest, separators) else 0
    while not is_cell_end(rest.get(end), separators) { end += 1 }
    cells.push(rest[..end])
    if rest.get(end) is none | some('\n') { return cells }
    rest = rest[end + 1..]
  }
}

// The first row, without what's between its quotes.
pub fn emptied(text: Str, separators: [csv.Separator]) -> Text {
  var row = "", at = 0
  for cell in first_row(text, separators) {
    if at > 0 { row.add(text[at - 1..at]) }
    row.add(if of(cell) == :quoted { `""` } else { cell })
    at += cell.size + 1
  }

  row
}

// A quote hides separators and line breaks only if it closes at the end of a cell.
fn quoted_size(text: Str, separators: [csv.Separator]) -> Int? {
  after = try after_closing(try without_padding(text, separators).strip_prefix(`"`))
  if is_cell_end(without_padding(after, separators).get(0), separators) {
    text.size - after.size
  } else {
    none
  }
}

// A doubled mark stands for one, and doesn't close the quote.
fn after_closing(inside: Str) -> Str? {
  var rest = inside
  loop {
    after = try rest.cut('"').1
    rest = after.strip_prefix(`"`) else return after
  }
}

fn without_padding(text: Str, separators: [csv.Separator]) -> Str {
  from text

  var at = 0
  while text.get(at) is some(' ' | '\t') and not is_cell_end(text[at], separators) { at += 1 }
  text[at..]
}

fn is_cell_end(next: u8?, separators: [csv.Separator]) -> Bool {
  byte = next else return true
  byte == '\n' or separators.any(separator => separator == byte)
}
