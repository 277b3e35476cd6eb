// Every pair's figure, with a row for each cow and a column for each bull.
import fields
import extra/data_table
import ../rules/pairs { Pair }
import ../rules/plan { Plan }
import ../rules/wording
import ../session

data Row { cow: Size, name: Text }

Row is fields.Fields

// A bull's column goes by his position. None sorts, so the table keeps the lists' order.
fn columns_for(plan: Plan) -> List<data_table.Column> {
  var columns: List<data_table.Column> = [
    data_table.column("name", "Cow", sortable: false, width: 152),
  ]
  for at, bull in plan.pairs.bulls {
    columns.push(data_table.column("{at}", bull.name, has_data: false))
  }

  columns
}

pub view PairTable(plan: Plan) {
  live columns = columns_for(plan)
  live rows =
    List.filled_by(plan.pairs.cows.size, cow => Row { cow, name: plan.pairs.cows[cow].name })
  live table = data_table.table(@rows, row => "{row.cow}", @columns, is_paged: false)

  <section id="pairs" class="panel pairs screen-only" tabindex="-1">
    <header><h2>"Every pair"</h2> <p class="hint">"Select one to take its calf apart"</p></header>
    <data_table.Table table={@table} label="Every pair" cards={false} class="pin-first">
      view cell(row, field) {
        if field.to_int() is some(bull) {
          <Cell plan={plan} pair={Pair { bull: Size(bull), cow: row.cow }}/>
        } else {
          <b>{row.name}</b>
        }
      }
    </data_table.Table>
    <p class="hint">
      "“Over” means over the ceiling of {plan.ceiling.percent()}. {wording.thin_records}"
    </p>
  </section>
}

view Cell(plan: Plan, pair: Pair) {
  (bull, cow) = plan.pairs.names_of(pair)
  (figure, marks) = (plan.pairs.figure(pair), plan.marks(pair))

  <button
    id="pair-{pair.bull}-{pair.cow}"
    class="plain pair"
    class.over={marks.has(:over)}
    aria-label="{bull} with {cow}: {wording.marked(figure, marks)}"
    aria-current={session.shown_pair == pair}
    on.click={
      session.choose_mates((bull, cow))
      Window.focus("headline")
    }
  >
    {figure.percent()}
    for mark in marks {
      " "
      if mark == :over {
        <strong>{mark.words}</strong>
      } else {
        <small class.chosen={mark == :chosen}>{mark.words}</small>
      }
    }
  </button>
}

pub fn go_back_to(pair: Pair) {
  session.choose_mates(none)

  // The pair's own button isn't drawn if the table has been scrolled far from it.
  Window.focus("pairs")
  Window.focus("pair-{pair.bull}-{pair.cow}")
}
