// What the titles in a heading mean.
import ./herd { Role }
import ./names
import ./naming { Kind, Naming, Owner }

const animal_titles: List<Text> = [
  "animal", "name", "id", "tag", "individual", "calf", "bull", "cow", "eartag", "eid", "tattoo",
  "reg", "registration", "registeredname", "herdbook", "herdid", "herdno", "herdnumber",
]

// These don't settle which column is the animal's, but are seldom an animal's name.
const young_stock: List<Text> = ["heifer", "offspring", "progeny"]

// A title may end with any of these, in this order, as "Sire's Reg No" does.
const title_endings: List<Text> = ["s", "registration", "reg", "tag", "id", "name", "number", "no"]

// A title with one of these is about some relative. MGS is the maternal grandsire.
const relatives: List<Text> = [
  "sire", "dam", "father", "mother", "mgs", "mgd", "pgs", "pgd", "grandsire", "maternalgrandsire",
  "damsire", "damssire",
]

// Such a column's numbers may match a parent's tag by chance.
const traits: List<Text> = [
  "sex", "gender", "age", "born", "birth", "year", "weight", "pen", "gen", "generation", "parity",
]

// These may head a column that numbers the rows, and so may "#" or a blank.
const numbering_titles: List<Text> = ["no", "nr", "num", "number", "row", "line", "item", "lot"]

const all_titles: List<Text> = animal_titles + relatives + traits

// Enough for a heading that lacks a parent's. It takes three, since an animal's line may go on to
// say that it's a Bull or a Calf.
pub fn has_several_titles(cells: [Text]) -> Bool {
  titled = positions(cells).filter(at => is_title(cells[at], all_titles))
  titled.size >= 3 and titled[1] < 3 and cells.any(cell => is_animal_title(cell))
}

// If the parents have both names and numbers, the two are read in the same way.
pub fn parent_columns(titles: [Text]) -> (Size, Size)? {
  (sires, dams) = (columns_for(titles, :sire), columns_for(titles, :dam))
  for sire in sires {
    if dams.first_where(at => Naming(titles[at]).is_worded_like(Naming(titles[sire])))
        is some(dam) {
      return (sire, dam)
    }
  }

  (try sires.first(), try dams.first())
}

pub fn columns_for(titles: [Text], role: Role) -> List<Size> {
  words: List<Text> = if role == :sire { ["sire", "father"] } else { ["dam", "mother"] }
  positions(titles).filter(at => is_title(titles[at], words))
}

// Those whose titles could be the animal's. Beside Animal, a Bull, Cow or Calf is a mate or a calf.
pub fn animal_columns(titles: [Text]) -> List<Size> {
  titled = positions(titles).filter(at => is_animal_title(titles[at]))
  if not titles.any(is_plain_animal) { return titled }
  titled.filter(at => not is_title(titles[at], ["bull", "cow", "calf"]))
}

pub fn positions(titles: [Text]) -> List<Size> { List.filled_by(titles.size, at => at) }

// What a message calls the column.
pub fn label(titles: [Text], at: Size) -> Text {
  is_clear = not titles[at].is_empty() and titles.count(title => title == titles[at]) == 1
  if is_clear { "“{titles[at]}”" } else { "column {at + 1}" }
}

// The column with the animal's own name or number of this kind. A bare "No." is no title for an
// animal, and "Bull ID" beside "Cow" is her mate's.
pub fn own_column(titles: [Text], animal: Size, kind: Kind) -> Size? {
  titled = animal_columns(titles)
  alike = titled.filter(at => Naming(titles[at]).kind() == kind)
  whose = Naming(titles[animal]).owner
  owners: List<Owner?> = [whose else Owner.animal, Owner.animal, Owner.individual, none]
  for owner in owners {
    if alike.first_where(at => Naming(titles[at]).owner == owner) is some(at) { return at }
  }

  // Beside "Name", a "Calf ID" is the animal's unless the calf has a column of its own.
  if whose is not none { return none }
  alike.first_where(at => {
    owner = Naming(titles[at]).owner
    titled.count(other => Naming(titles[other]).owner == owner) == 1
  })
}

// Where an animal is read by its number, its name may be in another column.
pub fn name_column(titles: [Text], animal: Size) -> Size {
  if Naming(titles[animal]).kind() == :name { return animal }
  own_column(titles, animal, :name) else animal
}

pub fn is_about_something_else(title: Str) -> Bool {
  relatives.any(relative => names.outline(title).contains(relative))
    or names.plain_words(title).any(word => traits.has(word))
}

pub fn is_animal_title(title: Str) -> Bool { is_title(title, animal_titles) }
pub fn is_plain_animal(title: Str) -> Bool { names.outline(title) == "animal" }
pub fn is_trait_title(title: Str) -> Bool { is_title(title, traits) }
pub fn sounds_like_title(name: Str) -> Bool { is_title(name, animal_titles + young_stock) }

pub fn is_numbering_title(title: Str) -> Bool {
  names.outline(title).is_empty() or is_title(title, numbering_titles)
}

fn is_title(cell: Str, titles: [Text]) -> Bool {
  outline = names.outline(cell)
  titles.any(title => {
    var rest = outline.strip_prefix(title) else return false
    for ending in title_endings { rest = rest.strip_prefix(ending) else rest }
    rest.is_empty()
  })
}
