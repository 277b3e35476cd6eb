// The plan, or why there isn't one.
import icons { Icon }
import ../planning
import ../rules/doubts
import ../rules/pairs { Pair }
import ../rules/plan { Lot, Plan }
import ../rules/reading { Accepted }
import ../rules/report { plan_report }
import ../rules/roster { Fault }
import ../rules/wording
import ../session
import ./copying
import ./short_list { ShortList }

pub view MatingPlan() {
  <section class="panel plan" class.screen-only={planning.current is none}>
    if session.outcome is :accepted(accepted) and planning.current is some(plan) {
      <Planned accepted={accepted} plan={plan}/>
    } else {
      <header><h2>"No mating plan yet"</h2></header>
      match session.outcome {
        :blank => <p>"Paste a pedigree, and then list the bulls and the cows."</p>
        :accepted(_) => <Faults faults={planning.faults}/>
        else => <p>"There’s no table or plan while the pedigree is refused."</p>
      }
    }
  </section>
}

view Planned(accepted: Accepted, plan: Plan) {
  <header>
    <h2>"Mating plan"</h2>
    <button class="screen-only" on.click={copying.copy_out("plan", plan_report(accepted, plan))}>
      <Icon name={icons.clipboard}/>"Copy plan"
    </button>
  </header>
  <p class="placed" role="status">{wording.placed(plan)}</p>
  <p class="hint">{wording.ceiling(plan)}</p>
  for warning in doubts.plan_warnings(accepted) { <p class="alert warning">{warning}</p> }
  if doubts.plan_note(accepted, plan.pairs) is some(note) { <p class="hint" role="note">{note}</p> }
  for at, lot in plan.shown_lots() key at { <Cows plan={plan} lot={lot}/> }
  if plan.has_thin_records() { <p class="hint">{wording.thin_records}</p> }
}

view Cows(plan: Plan, lot: Lot) {
  <div class="lot" class.left-out={lot is not :bull(_)}>
    <h3>{wording.lot_title(plan, lot)}</h3>
    <ul>
      for cow in plan.cows_in(lot) {
        <li>
          <span>{plan.pairs.cows[cow].name}</span>
          if lot is :bull(bull) {
            pair = Pair { bull, cow }
            " " <b>{plan.pairs.figure(pair).percent()}</b>
            for mark in plan.marks(pair) {
              " " <small class.chosen={mark == :chosen}>{mark.words}</small>
            }
          } else if wording.unmet_choice(plan, cow) is some(choice) {
            " " <small class="chosen">{choice}</small>
          }
        </li>
      }
    </ul>
  </div>
}

view Faults(faults: [Fault]) {
  <p class="hint">
    "The plan gives each cow a bull, and keeps every calf’s coefficient within the ceiling."
  </p>
  <ShortList items={faults} class="stoppers" aria-live="polite">
    view row(fault) {
      // An empty list is where everyone starts, so it doesn't look like a mistake.
      <li>
        <span class="badge" class.danger={fault.place is not :list(_)}>{fault.place.text()}</span>
        " {fault.message}"
      </li>
    }
  </ShortList>
}
