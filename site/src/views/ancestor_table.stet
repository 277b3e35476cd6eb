// What each common ancestor contributes, over all of its loops.
import fields
import extra/data_table
import ../rules/analysis { Analysis }
import ../rules/fraction { Fraction }
import ../rules/pedigree { Id }
import ../rules/sources { Source }
import ../rules/wording
import ../session
import ./hues { hue_of }

// The table sorts by these rough numbers. Its cells show the exact ones.
data Row { id: Id, name: Text, loops: F64, own: F64, contribution: F64 }

Row is fields.Fields

fn row_for(analysis: Analysis, source: Source) -> Row {
  Row {
    id: source.ancestor,
    name: analysis.name(source.ancestor),
    loops: source.loop_count.to_integer().to_float() else F64.max_value(),
    own: source.own_inbreeding.part_of(Fraction.one()),
    contribution: source.contribution.part_of(Fraction.one()),
  }
}

pub view AncestorTable(analysis: Analysis) {
  live columns = [
    data_table.column("name", "Ancestor"),
    data_table.column("loops", "Loops"),
    data_table.column("own", "Own inbreeding"),
    data_table.column("contribution", "Contribution"),
  ]
  live rows = analysis.sources.map(source => row_for(analysis, source))
  live table = data_table.table(
    @rows,
    row => "{row.id}",
    @columns,
    default_sort: "-contribution",
    is_paged: false,
  )

  <section class="panel ancestors">
    <header><h2>"Common ancestors"</h2></header>
    <data_table.Table
      table={@table}
      label="Common ancestors"
      empty="None is on record."
      class="scroller"
    >
      view cell(row, field) {
        if analysis.source(row.id) is some(source) {
          <Cell analysis={analysis} source={source} field={field}/>
        }
      }
    </data_table.Table>
  </section>
}

view Cell(analysis: Analysis, source: Source, field: Str) {
  name = analysis.name(source.ancestor)

  match field {
    "name" => <b class="ancestor kin-{hue_of(analysis, source.ancestor)}">{name}</b>
    "loops" => "{wording.count(source.loop_count)}"
    "own" if source.own_inbreeding.is_zero() => <span class="muted">"None known"</span>
    "own" => <button
      class="link"
      aria-label="Take apart {name}’s {source.own_inbreeding.text()}"
      data-tip="Take this apart too"
      on.click={examine(name)}
    >
      {wording.both_ways(source.own_inbreeding)}
    </button>
    else => "{wording.both_ways(source.contribution)}"
  }
}

fn examine(name: Str) {
  session.choose_subject(name)
  Window.focus("headline")
}
