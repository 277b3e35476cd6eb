// The lines under one heading.
import ./cutting { Line }
import ./names

// The lines above the first heading are a sheet with none.
pub data Sheet { heading: Line? = none, lines: List<Line> = [] }

pub fn Sheet.titles(self) -> [Text] {
  if @heading is some(heading) { heading.cells } else { [] }
}

// The keys of the known parents in these two columns.
pub fn Sheet.parents_in(self, sire: Size, dam: Size) -> Set<Text> {
  Set.of(@lines.flat_map(line => [sire, dam].filter_map(at => line.known_key(at))))
}

// How many of these names the column has.
pub fn Sheet.count_in(self, at: Size, keys: Set<Text>) -> Int {
  var found = Set<Text>()
  for line in @lines {
    key = names.key(line.cells.get(at) else continue)
    if keys.has(key) { _ = found.add(key) }
  }

  found.size
}
