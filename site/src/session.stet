// What the vet has pasted and chosen, and what follows from it.
import storage
import ./examples { Example }
import ./planning
import ./rules/analysis { Analysis, analyze }
import ./rules/loops { Loop }
import ./rules/pairs { Pair, analyze_calf }
import ./rules/reading { Accepted, read }
import ./saving { by_tab }

live latest_text = storage.slot<Text>("pedigree", Example.linebred.text)
live own_text = storage.slot<Text>("tab-pedigree", "", area: :session)
live saved = by_tab(@latest_text, @own_text)

pub var text: Text = @saved.restore()

pub fn save(written: Str) { @saved.save(written) }

live saved_replaced = storage.slot<Text>("tab-replaced", "", area: :session)

// The last lines of the vet's own that were replaced in this tab.
pub live replaced: Text? = @saved_replaced.found

pub fn keep_replaced(written: Str) { @saved_replaced.set(written) }

pub live outcome = read(@text)

// A choice that was made within one bull's pedigree doesn't carry over to the next bull's.
type Choice { name: Text, within: Text }

var chosen_subject: Choice? = none

// A pair is kept by its names, and its calf is the subject for as long as the table has them.
var chosen_mates: (Text, Text)? = none

pub live shown_pair: Pair? = if @chosen_mates is some((bull, cow))
    and planning.current is some(plan) {
  plan.pairs.find(bull, cow)
} else {
  none
}

// Their spelling may have changed since they were chosen.
live shown_mates: (Text, Text)? = if @shown_pair is some(pair) {
  planning.current?.pairs.names_of(pair)
} else {
  none
}

pub live results: Analysis? = match @outcome {
  :accepted(accepted) if @shown_mates is some((bull, cow)) => analyze_calf(accepted.herd, bull, cow)
  :accepted(accepted) => analyze(accepted.herd, subject_in(accepted, @chosen_subject))
  else => none
}

fn subject_in(accepted: Accepted, chosen: Choice?) -> Text {
  choice = chosen else return accepted.likely_subject
  still_applies =
    choice.within == accepted.likely_subject and accepted.herd.records.has(choice.name)
  if still_applies { choice.name } else { accepted.likely_subject }
}

pub fn choose_subject(name: Str) {
  within = @outcome.likely_subject() else return
  @chosen_subject = Choice { name, within }
  choose_mates(none)
}

pub fn choose_mates(mates: (Text, Text)?) {
  @chosen_mates = mates
  clear_loop()
}

pub fn set_text(written: Str) { @text = written }

pub fn start_over(written: Str) {
  @text = written
  @chosen_subject = none
  choose_mates(none)
}

// The chosen loop is kept by its names, so that it stays lit while other lines are edited.
var chosen_path: List<Text> = []

pub live lit_loop: Loop? = if @results is some(analysis) {
  analysis.loop_along(@chosen_path)
} else {
  none
}

pub fn toggle_loop(found: Loop) {
  analysis = @results else return
  @chosen_path = if @lit_loop == found { [] } else { analysis.names(found.path()) }
}

pub fn clear_loop() { @chosen_path = [] }

// How many generations the gauge covers. The coefficient always uses them all.
pub var gauge_depth = 5

pub fn set_gauge_depth(depth: Int) { @gauge_depth = depth }
