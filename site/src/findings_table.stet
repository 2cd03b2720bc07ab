// Every question's part in the pass mark.
import fields
import extra/data_table { column }
import ../../src/report { Finding }
import ../../src/scoring { ExactPoints, Tenths }
import ./spread { Spread }

data Row {
  id: Text,
  number: Int,
  text: Text,
  points: Int,
  middle: Tenths,
  expected: ExactPoints,
  disagreement: Tenths,
}

Row is fields.Fields

fn Row.new(finding: Finding) -> Row {
  Finding { id, number, wording, middle, expected, disagreement, .. } = finding
  Row { id, number, text: wording.text, points: wording.points, middle, expected, disagreement }
}

pub view FindingsTable(findings: List<Finding>, on.open: Text) {
  live columns = [
    column("number", "No.", width: 64),
    column("text", "Question", sortable: false, cell_class: "wrap"),
    column("spread", "Estimates, 0 to 100", width: 250, has_data: false),
    column("disagreement", "Disagreement", width: 136),
    column("points", "Points", width: 88),
    column("middle", "Middle", width: 88),
    column("expected", "Adds", width: 88),
  ]
  live table = data_table.table(
    findings.map(it => Row(it)),
    row => row.id,
    @columns,
    default_sort: "number",
    is_paged: false,
  )

  <data_table.Table table={@table} label="Questions" class="findings in-pane">
    view cell(row, field) {
      match field {
        "text" => <button class="link as-typed" on.click={on.open(row.id)}>{row.text}</button>
        "spread" => if findings.get(row.number - 1) is some(finding) { <Spread finding={finding}/> }
        else => "{@table.cell_text(row, field)}"
      }
    }
  </data_table.Table>
}
