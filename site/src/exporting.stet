// Taking a finished report away, for the board's records.
import browser
import csv
import icons { Icon }
import ../../src/report { Report }

pub view ExportButtons(title: Str, results: Report) {
  <div class="row screen-only">
    <button on.click={Files.download(File([to_csv(results)], "{title}.csv"))}>
      <Icon name={icons.download}/>"Download"
    </button>
    <button on.click={Window.print()}><Icon name={icons.printer}/>"Print"</button>
  </div>
}

fn to_csv(results: Report) -> Text {
  var sheet = csv.Writer.for_people(',', [:general, :words])
  sheet.write_row([
    "No.", "Question", "Lowest", "Highest", "Disagreement", "Points", "Middle", "Adds",
  ])
  for finding in results.findings {
    sheet.write_row([
      "{finding.number}",
      finding.wording.text,
      "{finding.lowest}",
      "{finding.highest}",
      "{finding.disagreement}",
      "{finding.wording.points}",
      "{finding.middle}",
      "{finding.expected}",
    ])
  }

  sheet.write_row(["", "Total", "", "", "", "{results.total_points}", "", "{results.exact_total}"])
  sheet.write_row(["", "Pass mark", "", "", "", "", "", "{results.pass_mark}"])
  "\u{feff}{sheet.take_text()}"  // Without that first mark, Excel misreads accented letters.
}
