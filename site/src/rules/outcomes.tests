// What comes of a text at each stage, in a form that a test can compare.
import ./analysis { analyze }
import ./ceiling { Ceiling }
import ./doubts
import ./pairs { pair_up }
import ./plan { Plan }
import ./reading { read }
import ./report { plan_report }
import ./rows
import ./samples { accept }

// Each row as "animal/sire/dam", and then each line that's refused.
pub fn cut(text: Str) -> List<Text> {
  extract = rows.read(text)
  extract.rows.map(row => "{row.animal}/{row.sire}/{row.dam}")
    + extract.problems.map(problem => "bad {problem.line}")
}

pub fn problems_in(text: Str) -> List<Text> {
  :unreadable(problems) = read(text) else return []
  problems.map(problem => "{problem.line}: {problem.message}")
}

// Returns the subject with its figure, and the warnings.
pub fn findings(text: Str) -> (Text, List<Text>) {
  found = accept(text)
  taken_apart = analyze(found.herd, found.likely_subject) else panic("it's small")
  figure = "{found.likely_subject} {taken_apart.breakdown.coefficient.percent()}"
  (figure, doubts.warnings(found, taken_apart))
}

pub fn warnings_on(text: Str) -> Text { findings(text).1.join("\n") }

pub fn figures(lines: Str, bull: Text, cows: [Text]) -> List<Text> {
  :figured(found) = pair_up(accept(lines).herd, [bull], cows) else panic("it's small")
  found.figures[0].map(figure => figure.percent())
}

pub fn copied_plan(lines: Str, bulls: Str, cows: Str) -> Text {
  accepted = accept(lines)
  (males, females) = (bulls.lines().map(it => "{it}"), cows.lines().map(it => "{it}"))
  :figured(found) = pair_up(accepted.herd, males, females) else panic("it's small")
  plan_report(
    accepted,
    Plan(found, Ceiling { hundredths: 625 }, males.map(_ => none), females.map(_ => none)),
  )
}
