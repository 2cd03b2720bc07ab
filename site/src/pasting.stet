// Adding many questions at once, from a spreadsheet or a document.
import calls
import extra/data_table/clipboard_text
import widgets/dialog
import ../../src/questions
import ../../src/rows { Points, QuestionText, Wording }

pub view PasteDialog(paper_id: Text, on.close) {
  fn add(pasted: Text) { await Server.questions.add(paper_id, read_questions(pasted)) }

  <dialog.Dialog aria-label="Paste questions" on.close={on.close()}>
    <form
      on.submit={
        await add(form)
        on.close()
      }
    >
      <h2>"Paste questions"</h2>
      <p class="muted">
        "Copy the questions and their points from a spreadsheet, with the points in the last column. Or end each line with a comma and its points."
      </p>
      <div>
        <label>
          "One question on each line"
          <textarea
            name="pasted"
            rows="8"
            placeholder="Define osmosis, 2"
            required
            autofocus
          ></textarea>
        </label>
      </div>
      <footer>
        <button type="button" on.click={on.close()}>"Cancel"</button>
        <button class="primary">"Add them"</button>
      </footer>
    </form>
  </dialog.Dialog>
}

fn read_questions(pasted: Str) -> List<Wording> {
  table_rows = clipboard_text.read(pasted)

  // The points are in the same column for every row, so a row that leaves it blank has none.
  points_column = table_rows
      .filter(cells => not is_line(cells))
      .filter_map(cells => cells.find_last_where(cell => not cell.is_blank()))
      .max()
    else 0

  var wordings = List<Wording>()
  for i, cells in table_rows {
    if cells.all(cell => cell.is_blank()) { continue }
    wording = if is_line(cells) {
      read_line(cells[cells.size - 1])
    } else {
      read_cells(cells, points_column)
    }

    problem = "Row {i + 1} needs a question of up to 2,000 characters, and then its points, from 1 to 1,000."
    wordings.push(wording else fail calls.invalid(problem, field: "pasted"))
  }

  wordings
}

// A line from a document has no tabs, apart from any that indent it.
fn is_line(cells: [Text]) -> Bool {
  cells.find_where(cell => not cell.is_blank()) == cells.size - 1
}

fn read_line(line: Str) -> Wording? {
  // A space has to follow the comma, so that a question that ends in "1,500" isn't worth 500.
  parts = line.split_text(", ").list()
  wording_of(parts[..parts.size - 1].join(", "), try parts.last())
}

fn read_cells(cells: [Text], points_column: Size) -> Wording? {
  points = try cells.get(points_column)
  wording_of(cells[..points_column].filter(cell => not cell.is_blank()).join(" "), points)
}

fn wording_of(text: Str, points: Str) -> Wording? {
  Wording {
    text: try QuestionText.of(text.trim()),
    points: try Points.of(try points.trim().to_int()),
  }
}

test "points come from the last column, or from after the last comma" {
  expect read_questions("1a\tName, in order\t2\r\n\nList 1, 2 and 3, 10\n") == [
    Wording { text: "1a Name, in order", points: 2 },
    Wording { text: "List 1, 2 and 3", points: 10 },
  ]
}

test "a line may be indented" {
  expect read_questions("\tCells, 2") == [Wording { text: "Cells", points: 2 }]
}

test "a row that can't be read is named" {
  row = each("Halve 1,500", "Cells, 0", "Cells\t1.5", "7", ", 7")
  expect read_questions("Cells, 2\n\n{row}") fails e and e.message.starts_with("Row 3 ")
}

test "a row whose points are blank doesn't get them from elsewhere in the row" {
  pasted = each("Cells\t2\nContinue 2, 4, 8\t", "Cells\t2026\t2\nGenes\t12\t")
  expect read_questions(pasted) fails e and e.message.starts_with("Row 2 ")
}

// A spreadsheet's row. Its other cells look as much like points as they can.
data SheetRow { topic: u8?, sequence: (u8, u16), points: Points? }

test "each row of a spreadsheet is worth what its last column says, or the paste is refused" (
  top_points: Points,
  rows: List<SheetRow>,
  is_too_wide: Bool,
) {
  ending = if is_too_wide { "\t\n" } else { "\n" }
  var pasted = "Cells\t1\t{top_points}{ending}"
  var wanted: List<(Text, Int)> = [("Cells 1", top_points)]
  for row in rows {
    question = "Continue {row.sequence.0}, {row.sequence.1}"
    topic = row.topic.map(it => "{it}") else ""
    pasted.add("{question}\t{topic}\t{row.points.map(it => "{it}") else ""}{ending}")
    wanted.push(("{question} {topic}".trim(), row.points else 0))
  }

  if rows.find_where(row => row.points is none) is some(gap) {
    expect read_questions(pasted) fails e and e.message.starts_with("Row {gap + 2} ")
  } else {
    expect read_questions(pasted).map(it => (Text(it.text), Int(it.points))) == wanted
  }
}
