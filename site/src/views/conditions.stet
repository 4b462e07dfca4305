// The table of conditions, each of which is a set of repeats.
import fields
import extra/data_table
import ../rules/grid { Position }
import ../rules/repeats { Condition }
import ../rules/wording { dose_text, doses_text }
import ../state/document
import ../state/findings
import ../state/painting
import ./control_badges { ControlBadges }
import ./swatch { Swatch }

pub data ConditionRow { first: Int, wells: Text, contents: Text, repeats: Int }
pub ConditionRow is fields.Fields

fn row_of(condition: Condition) -> ConditionRow {
  ConditionRow {
    first: condition.first,
    wells: grid.ranges(condition.positions),
    // This is only sorted by, and the mark would set a rounded figure apart from its neighbors.
    contents: doses_text(document.experiment, condition.contents.doses()).replace("≈", ""),
    repeats: condition.positions.size,
  }
}

pub view Conditions() {
  live columns = [
    data_table.column("contents", "Contents", cell_class: "wrap"),
    data_table.column("wells", "Wells", width: 84, cell_class: "wrap"),
    data_table.column("repeats", "n", width: 48),
  ]
  live rows = findings.conditions.map(it => row_of(it))
  live table = data_table.table(@rows, row => row.wells, @columns, is_paged: false)

  <section class="panel conditions">
    <header class="row">
      <h2>{@rows.size.with_noun("condition", "conditions")}</h2>
      <span class="muted end">"{@rows.sum(it => it.repeats)} of 96 wells"</span>
    </header>
    <data_table.Table
      table={@table}
      label="Conditions"
      empty="Identical wells will be grouped here."
      cards={false}
      class="rows"
    >
      view cell(row, field) {
        match field {
          "contents" => <Contents position={row.first}/>
          else => "{@table.cell_text(row, field)}"
        }
      }
    </data_table.Table>
  </section>
}

view Contents(position: Position) {
  live doses = document.experiment.wells[position].doses()

  main = @doses.first() else return

  <button
    class="plain row-link"
    aria-current={findings.repeats_of_cursor.has(position)}
    on.click={painting.point_out(position)}
  >
    <Swatch liquid={document.experiment.liquid(main.liquid)}/>
    " {dose_text(document.experiment, main)} "
    <ControlBadges position={position}/>
    <small class="muted">{doses_text(document.experiment, @doses[1..])}</small>
  </button>
}
