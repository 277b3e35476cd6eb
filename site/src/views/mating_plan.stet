// The plan, or why there isn't one.
import ../planning
import ../rules/plan { Plan }
import ../rules/roster { Fault }
import ../rules/wording
import ../session
import ./refusals { most_problems_shown }

pub view MatingPlan() {
  <section class="panel plan" class.screen-only={planning.current is none}>
    if planning.current is some(plan) {
      <Planned plan={plan}/>
    } else {
      <header><h2>"No mating plan yet"</h2></header>
      match session.outcome {
        :blank => <p>"Paste a pedigree, and then list the bulls and the cows."</p>
        :accepted(_) => <Faults faults={planning.faults}/>
        else => <p>"There’s no table or plan while the pedigree is refused."</p>
      }
    }
  </section>
}

view Planned(plan: Plan) {
  <header><h2>"Mating plan"</h2></header>
  <p class="placed" role="status">{wording.placed(plan)}</p>
}

view Faults(faults: [Fault]) {
  <p class="hint">
    "The plan gives each cow a bull, and keeps every calf’s coefficient within the ceiling."
  </p>
  <ul class="stoppers" aria-live="polite">
    for at, fault in faults[..min(faults.size, most_problems_shown)] key at {
      // An empty list is where everyone starts, so it doesn't look like a mistake.
      <li>
        <span class="badge" class.danger={fault.place is not :list(_)}>{fault.place.text()}</span>
        " {fault.message}"
      </li>
    }
  </ul>
  if faults.size > most_problems_shown { <p>"And {faults.size - most_problems_shown} more."</p> }
}
