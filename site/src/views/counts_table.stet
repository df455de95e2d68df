// The raw counts that every other figure comes from, so that anyone can check them.
import fields
import extra/data_table { column }
import ../rules/counts { Pair, Tally }
import ../rules/groups { Group }
import ../session

data Counts { requests: Int, errors: Int, missing: Int }
data Row { name: Text, baseline: Counts, canary: Counts }

Counts is fields.Fields
Row is fields.Fields

fn Counts.new(tally: Tally) -> Counts {
  Counts { requests: tally.requests(), errors: tally.errors, missing: tally.missing }
}

fn Row.new(name: Str, pair: Pair) -> Row {
  Row { name, baseline: Counts(pair.baseline), canary: Counts(pair.canary) }
}

pub view CountsTable() {
  live rows = Group.all.map(group => Row(group.label(), session.current.ledger.pair(group)))
  live total = Row("All users", session.current.ledger.total)
  live columns = [
    column("name", "Group"),
    column("baseline.requests", "Old requests"),
    column("baseline.errors", "Old errors"),
    column("baseline.missing", "Old missing"),
    column("canary.requests", "Canary requests"),
    column("canary.errors", "Canary errors"),
    column("canary.missing", "Canary missing"),
  ]
  live table = data_table.table(@rows, row => row.name, @columns)

  <data_table.Table
    id="counts"
    class="group-table"
    table={@table}
    label="Counts by group"
    cards={false}
  >
    view body() {
      <data_table.Rows table={@table}>
        view row(index, row) {
          <data_table.TableRow table={@table} index={index} row={row} cell={Cell}/>
        }
      </data_table.Rows>
      <tr class="total">
        for shown in @columns key shown.field { <td><Cell row={@total} field={shown.field}/></td> }
      </tr>
    }
  </data_table.Table>
  <p class="note">
    "A request is missing if no report of it arrived. It's neither a success nor a sample, so the "
    "error rate is errors ÷ (requests − missing)."
  </p>
}

view Cell(row: Row, field: Text) {
  cell = fields.values(row).first_where(it => it.name == field) else return

  if cell.value is :int(count) { "{count.with_commas()}" } else { "{cell.text}" }
}
