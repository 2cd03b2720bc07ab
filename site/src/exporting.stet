// Taking a finished report away, for the board's records.
import browser
import csv
import icons { Icon }
import locale
import ../../src/impact { Impact, Passing }
import ../../src/pass_list { PassList, Verdict }
import ../../src/report { Report }

pub view ExportButtons(title: Str, results: Report) {
  <div class="row screen-only">
    <button on.click={Files.download(File([to_csv(results)], "{title}.csv"))}>
      <Icon name={icons.download}/>"Download"
    </button>
    <button on.click={Window.print()}><Icon name={icons.printer}/>"Print"</button>
  </div>
}

fn to_csv(results: Report) -> Text {
  var sheet = csv.Writer.for_people(',', [:general, :words])
  sheet.write_row([
    "No.", "Question", "Lowest", "Highest", "Disagreement", "Points", "Middle", "Adds",
  ])
  for finding in results.findings {
    sheet.write_row([
      "{finding.number}",
      finding.wording.text,
      "{finding.lowest}",
      "{finding.highest}",
      "{finding.disagreement}",
      "{finding.wording.points}",
      "{finding.middle}",
      "{finding.expected}",
    ])
  }

  sheet.write_row(["", "Total", "", "", "", "{results.total_points}", "", "{results.exact_total}"])
  sheet.write_row(["", "Pass mark", "", "", "", "", "", "{results.pass_mark}"])
  if results.impact is some(impact) { write_impact(edit sheet, impact) }
  file_text(sheet)
}

// Without that first mark, Excel misreads accented letters.
fn file_text(take sheet: csv.Writer) -> Text { "\u{feff}{sheet.take_text()}" }

fn write_impact(edit sheet: csv.Writer, impact: Impact) {
  sheet.write_row(padded([]))
  sheet.write_row(padded(["Sat", "{impact.sat}"]))
  sheet.write_row(padded(["Absent", "{impact.absent}"]))
  sheet.write_row(padded(["Scores entered", locale.date_time(impact.entered)]))
  sheet.write_row(padded([]))
  sheet.write_row(padded(["", "Mark", "Would pass", "Share"]))
  sheet.write_row(passing_row("The pass mark", impact.at_mark))
  sheet.write_row(passing_row("Round one's mark", impact.at_first_mark))
  for near in impact.nearby { sheet.write_row(passing_row("A nearby mark", near)) }
}

fn passing_row(label: Str, passed: Passing) -> List<Text> {
  padded([label, "{passed.mark}", "{passed.count}", "{passed.share}%"])
}

// Starts a row under the questions' wording, and makes it as wide as theirs.
fn padded(cells: [Text]) -> List<Text> { List.filled_by(8, i => cells.get(i - 1) else "") }

// ## The pass list

pub view PassListButton(paper_id: Text) {
  <button
    class="small"
    on.click={
      listed = await Server.pass_list.get(paper_id)
      Files.download(File([pass_list_csv(listed)], "{listed.title} pass list.csv"))
    }
  >
    <Icon name={icons.download}/>"Pass list"
  </button>
}

table result_of(verdict: Verdict) -> Str {
  :passed => "Pass"
  :failed => "Fail"
  :absent => "Absent"
}

fn pass_list_csv(listed: PassList) -> Text {
  var sheet = csv.Writer.for_people(',', [:words, :words])
  sheet.write_row(["Paper", listed.title, ""])
  sheet.write_row(["Pass mark", "{listed.pass_mark}", ""])
  sheet.write_row(["", "", ""])
  sheet.write_row(["Candidate", "Score", "Result"])
  for line in listed.lines {
    score = line.candidate.score.map(it => "{it}") else ""
    sheet.write_row([line.candidate.name, score, result_of(line.verdict)])
  }

  file_text(sheet)
}
