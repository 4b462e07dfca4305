// How much of each stock to fetch.
import fields
import extra/data_table
import ../rules/volume { Microliters, volume_text }
import ../rules/wording { stock_strength, vessel_name }
import ../state/document
import ../state/findings

pub data NeedRow {
  id: Int,
  name: Text,
  strength: Text,
  needed: Microliters,
  to_fetch: Microliters,
  on_hand: Microliters,
}

pub NeedRow is fields.Fields

fn need_row(id: Int) -> NeedRow {
  need = findings.plan.needs[id]
  NeedRow {
    id,
    name: vessel_name(document.experiment, need.vessel),
    strength: if need.vessel is :stock(liquid) {
      stock_strength(document.experiment.liquid(liquid))
    } else {
      ""
    },
    needed: need.volume,
    to_fetch: need.to_fetch,
    on_hand: need.on_hand,
  }
}

pub view Needs() {
  live columns = [
    data_table.column("name", "Liquid", cell_class: "wrap"),
    data_table.column("needed", "Needed", width: 112),
    data_table.column("to_fetch", "To fetch", width: 112),
    data_table.column("on_hand", "On hand", width: 96),
  ]
  live rows = List.filled_by(findings.plan.needs.size, it => need_row(it))
  live table = data_table.table(@rows, row => "{row.id}", @columns, is_paged: false)

  <data_table.Table
    table={@table}
    label="Stocks to fetch"
    empty="There's nothing to fetch yet."
    class="needs"
  >
    view cell(row, field) {
      match field {
        "needed" => <b class.danger={row.needed > row.on_hand}>{volume_text(row.needed)}</b>
        "to_fetch" => <b>{volume_text(row.to_fetch)}</b>
        "on_hand" => <span class="muted">{volume_text(row.on_hand)}</span>
        else => <span>
          "{row.name} " <small class="muted" style.display="block">{row.strength}</small>
        </span>
      }
    }
  </data_table.Table>
}
