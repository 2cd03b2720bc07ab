// What a cell looks like when it's pasted, and what the chair means by it.
table Cell   | pasted: Str                  | meant: Str {
  plain      | "Ada"                        | "Ada"
  ditto      | `"`                          | `"`
  two_quotes | `""`                         | `""`
  opening    | `"Ode`                       | `"Ode`
  closing    | `12"`                        | `12"`
  quotation  | `"Ode"`                      | `"Ode"`
  apostrophe | "'t Hart"                    | "'t Hart"
  lines      | "\"If x:\n    \"\"y\"\"\n\"" | "If x:\n    \"y\"\n"
  escaped    | `"Say ""é"""`                | `Say "é"`
}

test "each row of a spreadsheet is read by itself, as it was pasted" (
  rows: List<(Cell, Cell, u8)>,
  is_from_windows: Bool,
) {
  pasted = rows.map(((first, second, value)) => "{first.pasted}\t{second.pasted}\t{value}")
  expect read(pasted.join(if is_from_windows { "\r\n" } else { "\n" }))
    == List.filled_by(rows.size, i => Row {
      number: i + 1,
      text: "{rows[i].0.meant} {rows[i].1.meant}",
      value: "{rows[i].2}",
    })
}

test "so is each line of a document" (rows: List<(Cell, u8)>) {
  lines = rows.filter(((cell, _)) => cell is not :lines)
  expect read(lines.map(((cell, value)) => "{cell.pasted}, {value}\n").join(""))
    == List.filled_by(lines.size, i => Row {
      number: i + 1,
      text: lines[i].0.pasted,
      value: "{lines[i].1}",
    })
}

test "a ditto mark at the end of a row doesn't join it to the next" {
  expect read("Okafor\tBen\t\"\n\"\tChi\t12") == [
    Row { number: 1, text: "Okafor Ben", value: `"` },
    Row { number: 2, text: `" Chi`, value: "12" },
  ]
}

test "a tab ends even a quoted cell of several lines" {
  expect read("\"If x:\n\ty\"\t3")
    == [Row { number: 1, text: `"If x:`, value: "" }, Row { number: 2, text: `y"`, value: "3" }]
}

test "whatever is pasted, no text or value has a tab" (pieces: List<(Cell, Bool?)>) {
  pasted = pieces.map(((cell, is_row_end)) => match is_row_end {
    some(true) => "{cell.pasted}\n"
    some(false) => "{cell.pasted}\t"
    none => Text(cell.pasted)
  })

  expect read(pasted.join("")).all(row => not row.text.has('\t') and not row.value.has('\t'))
}
