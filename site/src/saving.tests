import test_tabs { open_tab }
import ./visit { figure }

with test_tabs

// The keys and the JSON are written out, since people's browsers already hold them.
test "what an earlier version saved opens, with a tab's own before the latest" {
  tab = open_tab("/")
  tab.store(:local, "pedigree", `"Rex, Max, Ivy\nIvy, Max, ?"`)
  tab.store(:local, "lists", `{"bulls":"Max","cows":"Ivy","ceiling":"25"}`)
  tab.store(:session, "tab-pedigree", `"Bo, Al, Di"`)
  tab.store(:session, "tab-lists", `{"bulls":"Al, 2","cows":"Di","ceiling":"3"}`)
  tab.reload()

  (fields, other) = (["Pedigree lines", "Bulls", "Cows", "Ceiling"], open_tab("/"))
  expect fields.map(it => tab.value(it)) == ["Bo, Al, Di", "Al, 2", "Di", "3"]
  expect fields.map(it => other.value(it)) == ["Rex, Max, Ivy\nIvy, Max, ?", "Max", "Ivy", "25"]
  expect figure(other) == ["25%", "1/4"]
}
