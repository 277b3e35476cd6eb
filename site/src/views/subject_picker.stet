// Any animal that has a line of its own can be taken apart.
import widgets/combobox
import ../rules/herd { Herd }
import ../rules/names
import ../session

const most_offered = 50

pub view SubjectPicker(herd: Herd) {
  var query = ""
  live offered = matching(herd, @query)

  <combobox.Combobox
    aria-label="Choose another animal"
    placeholder="Choose another animal…"
    mode={:auto_highlight}
    no_options="No line begins with that name."
    text={@query}
    options={@offered}
    on.input={@query = value}
    on.pick={
      session.choose_subject(value)
      @query = ""
    }
  >
    view row(name) { {name} }
  </combobox.Combobox>
}

// An exact match comes first, so that tag 12 can be found among 112, 120 and the rest.
fn matching(herd: Herd, query: Str) -> List<Text> {
  wanted = names.key(names.tidy(query))
  var found = herd.records.keys().filter(name => names.key(name).contains(wanted))
  found.sort_by(name => names.key(name) != wanted)
  found.truncate(min(found.size, most_offered))
  found
}
