// What a title says about its column: whose it is, and whether it has names or numbers.
import ./names

pub type Owner = animal | individual | calf | bull | cow | sire | father | dam | mother

// A herd may number its animals in several series, such as "id", "tag" and "reg".
pub type Kind = name | number(series: Text)

// The ending is the outline of what follows the owner. It's "id" for both "ID" and "Sire's ID", and
// "no" for both "Sire No." and "Sire #".
pub type Naming { pub readonly owner: Owner?, ending: Text }

pub fn Naming.new(title: Str) -> Naming {
  outline = names.outline(title)
  owner = Owner.all.first_where(it => outline.starts_with(it.name))
    else return Naming { owner: none, ending: outline }
  rest = outline[owner.name.size..]
  ending = rest.strip_prefix("s") else rest
  ends_in_hash = ending.is_empty() and title.find_last('#') is some(at) and at > 0
  Naming { owner, ending: if ends_in_hash { "no" } else { ending } }
}

// This is for comparing cells, perhaps on sheets from different programs, so the wording doesn't
// count. "Reg #" and "Sire's Registration Number" are one kind, and so are "Sire" and "Reg Name".
pub fn Naming.kind(self) -> Kind {
  short = @ending.replace("registration", "reg").replace("number", "no")
  if short.is_empty() or short.ends_with("name") { return :name }

  // A last "no" adds nothing to the word before it, if there is one.
  match short.strip_suffix("no") {
    none | some("") => :number(short)
    some("name") => :name
    some(series) => :number(series)
  }
}

// This is for choosing the columns to read, within one heading. That may have two of a kind, such
// as "Sire" and "Sire Name", so here the wording does count.
pub fn Naming.is_worded_like(self, other: Naming) -> Bool { @ending == other.ending }

// Of the titles for names, it's only "Sire" or "Sire Name", and not one such as "Sire Reg Name".
pub fn Naming.is_plain_name(self) -> Bool { @ending is "" | "name" }
