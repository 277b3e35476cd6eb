// Steps that the page tests share.
import test_tabs { BrowserTab, css, open_tab, wait }
import ./rules/samples { ranch, ranch_bulls, ranch_cows }

pub fn enter(tab: BrowserTab, text: Str) { fill(tab, "Pedigree lines", text) }

pub fn open_with(text: Str) -> BrowserTab {
  tab = open_tab("/")
  enter(tab, text)
  tab
}

// The coefficient as a percentage and as a fraction, or nothing if the page shows none.
pub fn figure(tab: BrowserTab) -> List<Text> { tab.texts(css(".figure .percent, .figure b")) }

pub fn fill(tab: BrowserTab, field: Str, text: Str) {
  tab.type(field, "")
  if not text.is_empty() { tab.paste(field, text) }
  wait(1s)
}

pub fn open_ranch(
  bulls: Str = ranch_bulls,
  cows: Str = ranch_cows,
  lines: Str = ranch,
) -> BrowserTab {
  tab = open_with(lines)
  fill(tab, "Bulls", bulls)
  fill(tab, "Cows", cows)
  tab
}

pub fn lots(tab: BrowserTab) -> Text { tab.texts(css(".lot h3, .lot li")).join(" / ") }

pub fn table_rows(tab: BrowserTab) -> List<Text> {
  cells = tab.texts(css(".pairs :is(th, td)")).filter(cell => not cell.is_empty())
  cells.chunks(tab.count(css(".pairs thead th"))).list().map(row => row.join(" | "))
}

// Five full generations of registered names. The parents of each number are twice it, and one more.
pub fn registered_lines() -> Text {
  List
    .filled_by(
      31,
      at => [at + 1, 2 * at + 2, 2 * at + 3]
        .map(n => "Three Forks Final Design {200 + n}B")
        .join(", "),
    )
    .join("\n")
}
