// The table of conditions, each of which is a set of repeats.
import fields
import locale
import extra/data_table
import ../rules/grid { Position }
import ../rules/liquid { LiquidId }
import ../rules/repeats { Condition, contents_order }
import ../rules/wording { dose_text, doses_text }
import ../state/document
import ../state/findings
import ../state/painting
import ./control_badges { ControlBadges }
import ./swatch { Swatch }

// The Contents column is sorted by `contents_rank`, and drawn from `first`. The rank is text, since
// a column of numbers would be aligned to the right.
pub data ConditionRow { first: Int, wells: Text, contents_rank: Text, repeats: Int }
pub ConditionRow is fields.Fields

// Each condition is known by its first well.
live by_contents: List<Position> = contents_order(findings.conditions, liquids_by_name())

fn liquids_by_name() -> List<LiquidId> {
  var liquids = copy document.experiment.liquids
  locale.sort_by(edit liquids, it => it.name)
  liquids.map(it => it.id)
}

fn row_of(condition: Condition) -> ConditionRow {
  rank = @by_contents.find(condition.first) else panic("a condition has no rank")
  ConditionRow {
    first: condition.first,
    wells: grid.ranges(condition.positions),
    contents_rank: rank.zero_pad(2),
    repeats: condition.positions.size,
  }
}

pub view Conditions() {
  live columns = [
    data_table.column("contents_rank", "Contents", cell_class: "wrap"),
    data_table.column("wells", "Wells", width: 84, cell_class: "wrap"),
    data_table.column("repeats", "n", width: 48),
  ]
  live rows = findings.conditions.map(it => row_of(it))
  live table = data_table.table(@rows, row => row.wells, @columns, is_paged: false)

  <section class="panel conditions">
    <header class="row">
      <h2>{@rows.size.with_noun("condition", "conditions")}</h2>
      <span class="muted end">"{@rows.sum(it => it.repeats)} of 96 wells"</span>
    </header>
    <data_table.Table
      table={@table}
      label="Conditions"
      empty="Identical wells will be grouped here."
      cards={false}
      class="rows"
    >
      view cell(row, field) {
        match field {
          "contents_rank" => <Contents position={row.first}/>
          else => "{@table.cell_text(row, field)}"
        }
      }
    </data_table.Table>
  </section>
}

view Contents(position: Position) {
  live doses = document.experiment.wells[position].doses()

  main = @doses.first() else return

  <button
    class="plain row-link"
    aria-current={findings.repeats_of_cursor.has(position)}
    on.click={painting.point_out(position)}
  >
    <Swatch liquid={document.experiment.liquid(main.liquid)}/>
    " {dose_text(document.experiment, main)} "
    <ControlBadges position={position}/>
    <small class="muted">{doses_text(document.experiment, @doses[1..])}</small>
  </button>
}
