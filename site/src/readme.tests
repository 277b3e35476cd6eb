// The examples in README.md, written out. Change the two together.
import test_tabs { css }
import ./visit { enter, figure, fill, lots, open_with, table_rows }

with test_tabs

test "the README's pedigree and its plan come out as it says" {
  set_time_limit(120s)
  lines = "Rusty, Boone, Hazel\nBoone, Chief, Dolly\nHazel, Chief, ?"
  tab = open_with(lines)
  expect tab.is_visible("Inbreeding coefficient of Rusty") and figure(tab) == ["12.5%", "1/8"]
  expect tab.texts(css("#loops .path")) == ["Boone – Chief – Hazel"]

  enter(tab, "{lines}\nTex, Duke, Opal\nIvy, Boone, Pearl\nJune, Duke, Fern\nKate, Chief, Opal")
  tab.click("Plan matings")
  fill(tab, "Bulls", "Rusty\nTex")
  fill(tab, "Cows", "Ivy\nJune\nKate")
  expect table_rows(tab) == [
    "Cow | Rusty | Tex",
    "Ivy | 15.63% over | 0%",
    "June | 0% | 12.5% over",
    "Kate | 12.5% over | 12.5% over",
  ]
  expect lots(tab)
    == [
      "Rusty has 1 cow / June 0%",
      "Tex has 1 cow / Ivy 0%",
      "Left out, because every bull is over the ceiling / Kate",
    ].join(" / ")
}
