test "a kind of name or number is the same however it's worded" {
  expect Naming(each("Sire", "Name", "Dam's name", "Sire Reg Name")).kind() == :name
  expect Naming(each("Reg #", "Reg No", "Sire's Registration Number")).kind() == :number("reg")
  expect Naming(each("Animal #", "Sire No.", "Dam Number")).kind() == :number("no")
}

test "two titles of one kind may still be worded differently" {
  expect Naming("Sire #").is_worded_like(Naming("Dam No."))
  expect Naming("ID").is_worded_like(Naming("Sire's ID"))
  expect not Naming("Sire").is_worded_like(Naming("Dam Name"))
  expect Naming("Sire Name").is_plain_name() and not Naming("Sire Reg Name").is_plain_name()
}
