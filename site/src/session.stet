// What the vet has pasted and chosen, and what follows from it.
import ./examples { Example }
import ./rules/analysis { Analysis, analyze }
import ./rules/reading { read }

pub var text: Text = Example.linebred.text

pub live outcome = read(@text)

pub live results: Analysis? = match @outcome {
  :accepted(accepted) => analyze(accepted.herd, accepted.likely_subject)
  else => none
}

pub fn set_text(written: Str) { @text = written }
