// The boxes for the bulls, the cows and the ceiling.
import extra/code_view { CodeField, Mark }
import ../planning
import ../rules/roster { Side }
import ./typing { typing_pause }

var draft = planning.lists

task follow_typing {
  restart on @draft

  planning.save(@draft)
  await sleep(typing_pause)
  planning.set_lists(@draft)
}

pub view PlanLists() {
  <section id="plan-lists" class="panel plan-lists" tabindex="-1">
    <header>
      <h2>"Bulls and cows"</h2>
      <label class="ceiling">
        "Ceiling"
        <span class="input">
          <input aria-label="Ceiling" inputmode="decimal" value={edit @draft.ceiling}/>
          <span>"%"</span>
        </span>
      </label>
    </header>
    <Names
      side={:bulls}
      hint="One to a line. “Rusty, 25” limits him to 25 cows."
      text={edit @draft.bulls}
    />
    <Names
      side={:cows}
      hint="One to a line, named as in the pedigree. “Nan, Tex” chooses Tex as her bull."
      text={edit @draft.cows}
    />
  </section>
}

view Names(side: Side, hint: Str, edit text: Text) {
  live marks = marks_on(@text, planning.faults.filter_map(fault => fault.place.line_of(side)))

  <p><b>{side.title}</b> " " <span class="hint">{hint}</span></p>
  <CodeField aria-label={side.title} marks={@marks} value={edit @text}/>
}

fn marks_on(text: Str, faulty: [Size]) -> List<Mark> {
  lines = text.lines()
  faulty.filter_map(line => lines.get(line - 1)
    .map(found => Mark { line, start: 0, end: found.size }))
}
