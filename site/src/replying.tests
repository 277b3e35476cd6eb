import test_tabs { css, open_tab }
import ./examples { Example }
import ./visit { enter, figure, open_with }

with test_tabs

test "the nearest unknown parents become questions" {
  tab = open_tab("/")
  expect tab.texts(css(".questions li span"))[..4]
    == ["Who was Sage’s dam?", "great-granddam", "Who was Old Prince’s sire?", "4 generations back"]
  expect tab.is_visible("The chart marks 4 more.") and tab.count(css(".alert.warning")) == 0
}

test "the questions keep to the gauge's generations, on the page and in the report" {
  // Only B0 and C0 have unknown parents, and those are 8 generations back.
  var text = "X, B6, C6"
  for n in 0..6 { text.add("\nB{n + 1}, B{n}, C{n}\nC{n + 1}, B{n}, C{n}") }
  tab = open_with(text)
  tab.click("Copy report")
  expect tab.is_visible("No parent is missing in 5 generations.")
  expect tab.count(css(".questions li")) == 0 and tab.copied()?.contains("Who was") == false

  tab.click("8 generations")
  enter(tab, "{text}\nB0, Old, Bess")
  tab.click("Copy report")
  expect tab.texts(css(".questions li .hint")) == ["8 generations back", "8 generations back"]
  expect not tab.has_text(css(".questions"), "The chart marks")
  expect tab.copied()?.ends_with("\n\nWho was C0’s sire?\nWho was C0’s dam?") == true
}

test "a misspelled name is pointed out" {
  tab = open_with(Example.linebred.text.replace("\nBig Timber,", "\nBigTimber,"))
  expect tab.texts(css(".alert.warning")) == [
    "Spelled nearly alike, but counted as different animals: “Big Timber” and “BigTimber”.",
    "Not among Ranger’s ancestors, so not counted: BigTimber. If that’s a surprise, check the spelling.",
  ]
}

test "a figure that rests on a description is questioned, and a plain unknown makes none" {
  tab = open_with("X, S, D\nS, papers lost, M1\nD, papers lost, M2")
  expect figure(tab) == ["12.5%", "1/8"]
  expect tab.texts(css(".alert.warning")) == [
    "Counted as the same animal each time: “papers lost”. If that only describes a parent, write ? instead.",
  ]
  enter(tab, "X, S, D\nS, not listed, M1\nD, not listed, M2")
  expect figure(tab) == ["0%"] and tab.count(css(".alert.warning")) == 0
}

test "the report has the figure, its loops and what's unknown" {
  tab = open_with(Example.comet.text)
  tab.click("3 generations")
  tab.click("Copy report")
  expect tab.copied() == """
    Inbreeding coefficient of Comet: 15/32 (46.88%)
    More than for a calf of a sire and his daughter (25%).

    Common ancestors with no line of their own: “Foljambe” (3.13%), “Lady Maynard” (1.56%). Each was taken for one animal by its name alone. If a name means unknown, write ? instead.

    4 loops, with the common ancestor in brackets:
    19/64: [Favourite] – Young Phoenix
    1/8: Favourite – [Phoenix] – Young Phoenix
    1/32: Favourite – Bolingbroke – [Foljambe] – Phoenix – Young Phoenix
    1/64: Favourite – Bolingbroke – Young Strawberry – [Lady Maynard] – Phoenix – Young Phoenix

    All 14 places in 3 generations are known.
    """

  tab.click("5 generations")
  tab.click("Copy report")
  expect (tab.copied() else "").split_text("\n\n").list().last() == """
    Who was Foljambe’s sire?
    Who was Foljambe’s dam?
    Who was Lady Maynard’s sire?
    Who was Lady Maynard’s dam?
    Who was Dalton Duke’s sire?
    Who was Dalton Duke’s dam?
    """
}

test "a named parent that's counted as unknown is pointed out" {
  tab = open_with("X, S, D\nS, Duke (no papers), M1\nD, Duke, M2")
  expect figure(tab) == ["0%"]
  expect tab.texts(css(".alert.warning")) == [
    "Counted as unknown: “Duke (no papers)”. If that’s a known animal, write only its name or tag.",
  ]
}

test "a likelier column is named on the page and in the report, and the advice works" {
  lines = "Rex,105,103,104\nMax,103,101,201\nBess,104,101,202"
  warning = "An ignored column has more of the parents’ names than the animal’s column: “AAA” has more than “Animal” (line 1). To have it read instead, title it Animal, and title the one that’s read now Extra."
  tab = open_with("Animal,AAA,Sire,Dam\n{lines}")
  tab.click("Copy report")
  expect figure(tab) == ["0%"] and tab.texts(css(".alert.warning")).first() == warning
  expect tab.copied() is some(report) and report.contains(warning)
  enter(tab, "Extra,Animal,Sire,Dam\n{lines}")
  expect figure(tab) == ["12.5%", "1/8"] and tab.count(css(".alert.warning")) == 0
}

test "a common ancestor is in the note by the figure until it has a line, or is unknown" {
  lines = "X, S, D\nS, U, M1\nD, U, M2"
  note = "Common ancestors with no line of their own: “U” (12.5%). Each was taken for one animal by its name alone. If a name means unknown, write ? instead."
  tab = open_with(lines)
  tab.click("Copy report")
  expect figure(tab) == ["12.5%", "1/8"] and tab.texts(css(".headline [role=note]")) == [note]
  expect tab.count(css(".alert.warning")) == 0
  expect tab.copied() is some(report) and report.contains(note)

  enter(tab, "{lines}\nU, ?, ?")
  expect figure(tab) == ["12.5%", "1/8"] and tab.count(css(".headline [role=note]")) == 0
  enter(tab, lines.replace("U", "?"))
  expect figure(tab) == ["0%"] and tab.count(css(".headline [role=note]")) == 0
}

test "a slip in a name is pointed out on the page and in the report" {
  warning = "Spelled nearly alike, but counted as different animals: “Chief” and “Cheif”."
  tab = open_with("> 1. X, S, D\n> 2. S, Chief, M1\n> 3. D, Cheif, M2")
  tab.click("Copy report")
  expect figure(tab) == ["0%"] and tab.texts(css(".alert.warning")) == [warning]
  expect tab.copied() is some(report) and report.contains(warning)
}

test "the page and its report have each kind of warning, in the same order" {
  tab = open_with("""
    Animal,AAA,Sire,Dam
    X,red bull,S,D
    S,Cheif,red bull,M
    D,Chief,red bull,N
    M,Pearl,Chief,Pearl
    N,,Cheif,Bess (no papers)
    Z,S,?,?
    """)
  tab.click("Copy report")
  shown = tab.texts(css(".alert.warning"))
  expect figure(tab) == ["12.5%", "1/8"]
  expect shown.map(warning => "{warning.cut('.').0}") == [
    "An ignored column has more of the parents’ names than the animal’s column: “AAA” has more than “Animal” (line 1)",
    "Spelled nearly alike, but counted as different animals: “Chief” and “Cheif”",
    "Counted as the same animal each time: “red bull”",
    "Counted as unknown: “Bess (no papers)”",
    "Not among X’s ancestors, so not counted: Z",
  ]
  expect tab.copied()?.contains("\n\n{shown.join("\n")}\n\n") == true
}
