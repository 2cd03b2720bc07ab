// Adding many questions at once, from a spreadsheet or a document.
//
// These are read on the page, so that they go by the same call as a typed question. That's safe
// because all of a question's limits are in `Wording`, which the server checks. Scores are read on
// the server, for the reason in src/candidates.stet.
import calls
import ../../share/pasted_rows
import ../../src/questions
import ../../src/rows { Points, QuestionText, Wording }
import ./paste_dialog { PasteDialog }

pub view PasteQuestions(paper_id: Text, on.close) {
  <PasteDialog
    paper_id={paper_id}
    title="Paste questions"
    label="One question on each line"
    example="Define osmosis, 2"
    accept="Add them"
    is_secret={false}
    on.paste={
      await Server.questions.add(paper_id, read_questions(value))
      on.close()
    }
    on.close={on.close()}
  >
    "Copy the questions and their points from a spreadsheet, with the points in the last column. Or end each line with a comma and its points."
  </PasteDialog>
}

fn read_questions(pasted: Str) -> List<Wording> {
  pasted_rows.read(pasted).map(row => {
    problem = "Row {row.number} needs a question of up to 2,000 characters, and then its points, from 1 to 1,000."
    wording_of(row.text, row.value) else fail calls.invalid(problem, field: "pasted")
  })
}

fn wording_of(text: Str, points: Str) -> Wording? {
  // Trimming the first of several lines would put it out of line with the rest.
  trimmed = if text.trim().has('\n') { text.trim_end() } else { text.trim() }
  Wording { text: try QuestionText.of(trimmed), points: try Points.of(try points.trim().to_int()) }
}

test "points come from the last column, or from after the last comma" {
  expect read_questions("1a\tName, in order\t2\r\n\nList 1, 2 and 3, 10\n") == [
    Wording { text: "1a Name, in order", points: 2 },
    Wording { text: "List 1, 2 and 3", points: 10 },
  ]
}

test "a line may be indented" {
  expect read_questions("\tCells, 2") == [Wording { text: "Cells", points: 2 }]
}

test "a question of several lines keeps the indentation of its first" {
  expect read_questions("\"  x = 1\n  y = 2\n\"\t3")
    == [Wording { text: "  x = 1\n  y = 2", points: 3 }]
}

test "a row that can't be read is named" {
  row = each("Halve 1,500", "Cells, 0", "Cells\t1.5", "7", ", 7")
  expect read_questions("Cells, 2\n\n{row}") fails e and e.message.starts_with("Row 3 ")
}

test "a row whose points are blank doesn't get them from elsewhere in the row" {
  pasted = each("Cells\t2\nContinue 2, 4, 8\t", "Cells\t2026\t2\nGenes\t12\t")
  expect read_questions(pasted) fails e and e.message.starts_with("Row 2 ")
}

// A spreadsheet's row. Its other cells look as much like points as they can.
data SheetRow { topic: u8?, sequence: (u8, u16), points: Points? }

test "each row of a spreadsheet is worth what its last column says, or the paste is refused" (
  top_points: Points,
  rows: List<SheetRow>,
  is_too_wide: Bool,
) {
  ending = if is_too_wide { "\t\n" } else { "\n" }
  var pasted = "Cells\t1\t{top_points}{ending}"
  var wanted: List<(Text, Int)> = [("Cells 1", top_points)]
  for row in rows {
    question = "Continue {row.sequence.0}, {row.sequence.1}"
    topic = row.topic.map(it => "{it}") else ""
    pasted.add("{question}\t{topic}\t{row.points.map(it => "{it}") else ""}{ending}")
    wanted.push(("{question} {topic}".trim(), row.points else 0))
  }

  if rows.find_where(row => row.points is none) is some(gap) {
    expect read_questions(pasted) fails e and e.message.starts_with("Row {gap + 2} ")
  } else {
    expect read_questions(pasted).map(it => (Text(it.text), Int(it.points))) == wanted
  }
}
