// The box that a pedigree is pasted into.
import extra/code_view { CodeField, Mark }
import ../session

const typing_pause = 400ms

var draft = session.text

// The results wait for a pause, so that they don't flicker with every key.
task follow_typing {
  restart on @draft

  await sleep(typing_pause)
  session.set_text(@draft)
}

live marks = marks_on(@draft, session.outcome.faulty_lines())

pub view Editor() {
  <section class="panel editor">
    <header><h2>"Pedigree"</h2></header>
    <CodeField
      id="pedigree"
      aria-label="Pedigree lines"
      aria-describedby="format"
      placeholder="Animal, sire, dam"
      marks={@marks}
      value={edit @draft}
    />
    <p id="format" class="hint">"Animal, sire, dam on each line. Use ? if unknown."</p>
  </section>
}

fn marks_on(text: Str, faulty: [Size]) -> List<Mark> {
  lines = text.lines()
  faulty.filter_map(line => lines.get(line - 1)
    .map(found => Mark { line, start: 0, end: found.size }))
}
