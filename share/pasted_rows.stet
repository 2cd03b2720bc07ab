// How a pasted list is laid out, whether it's from a spreadsheet or a document.

// `value` is a question's points or a candidate's score, and `text` is what comes before it. Either
// may be blank. `number` counts from 1, and includes the blank rows.
pub data Row { number: Int, text: Text, value: Text }

// Leaves out the rows that are blank.
pub fn read(pasted: Str) -> List<Row> {
  table_rows = split_table(pasted.replace("\r\n", "\n"))

  // The value is in the same column for every row, so a row that leaves it blank has none.
  last_filled = table_rows
    .filter(cells => not is_line(cells))
    .filter_map(cells => cells.find_last_where(cell => not cell.is_blank()))
  value_column = max(1, last_filled.max() else 1)

  var rows = List<Row>()
  for i, cells in table_rows {
    if cells.all(cell => cell.is_blank()) { continue }
    (text, value) = if is_line(cells) {
      split_line(cells[cells.size - 1])
    } else {
      split_cells(cells, value_column)
    }

    rows.push(Row { number: i + 1, text, value })
  }

  rows
}

const cell_ends = ascii_set("\t\n")
const quote_or_tab = ascii_set("\"\t")

// Stet's clipboard_text lets quotes hide a tab, so it would join the rows between two ditto marks.
fn split_table(pasted: Str) -> List<List<Text>> {
  var rows = List<List<Text>>(), cells = List<Text>(), at = 0
  while at <= pasted.size {
    (cell, size) = quoted_cell(pasted[at..]) else plain_cell(pasted[at..])
    cells.push(cell)
    if pasted.bytes.get(at + size) != '\t' { rows.push(replace(edit cells, [])) }
    at += size + 1
  }

  rows
}

// These two return the cell that `rest` starts with, and how many bytes it takes up.
fn plain_cell(rest: Str) -> (Text, Int) {
  size = rest.bytes.find_in(cell_ends) else rest.size
  (rest[..size], size)
}

// A spreadsheet quotes a cell that has a line break or a quote in it, and doubles those quotes. For
// anything else this is none, since the quotes are then the chair's own.
fn quoted_cell(rest: Str) -> (Text, Int)? {
  if not rest.starts_with(`"`) { return none }
  var end = 1 + try rest.bytes[1..].find_in(quote_or_tab)
  while rest[end..].starts_with(`""`) { end += 2 + try rest.bytes[end + 2..].find_in(quote_or_tab) }
  is_closed = rest[end] == '"' and (end + 1 == rest.size or cell_ends.has(rest[end + 1]))
  cell = rest[1..end].replace(`""`, `"`)

  // If it's blank, one row ends with a ditto mark and the next begins with one.
  needs_quotes = cell.has('"') or (cell.has('\n') and not cell.is_blank())
  if is_closed and needs_quotes { (cell, end + 1) } else { none }
}

// A line from a document has no tabs, apart from any that indent it.
fn is_line(cells: [Text]) -> Bool {
  cells.find_where(cell => not cell.is_blank()) == cells.size - 1
}

fn split_line(line: Str) -> (Text, Text) {
  // A space has to follow the comma, so that a question that ends in "1,500" isn't worth 500.
  parts = line.split_text(", ").list()
  if parts.size < 2 { return (line, "") }
  (parts[..parts.size - 1].join(", "), parts[parts.size - 1])
}

fn split_cells(cells: [Text], value_column: Size) -> (Text, Text) {
  before = cells[..min(value_column, cells.size)]
  (before.filter(cell => not cell.is_blank()).join(" "), cells.get(value_column) else "")
}

expect read("Okafor, Ada, 11\n\n12\t\nK3,5") == [
  Row { number: 1, text: "Okafor, Ada", value: "11" },
  Row { number: 3, text: "12", value: "" },
  Row { number: 4, text: "K3,5", value: "" },
]
