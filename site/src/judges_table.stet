// For the chair: how strict or lenient each judge was.
import fields
import locale
import extra/data_table { column }
import ../../src/impact { Impact }
import ../../src/report { JudgeRecord, Report }
import ../../src/scoring { Tenths }
import ./naming { Judge }
import ./own_mark { passing_at }
import ./words

data Row {
  id: Text,
  name: Text,
  email: Text,
  estimated: Int,
  revised: Int,
  own_mark: Int?,
  passed: Int?,
  share: Tenths?,
}

Row is fields.Fields

fn row_for(record: JudgeRecord, judges: [Judge], impact: Impact?) -> Row? {
  JudgeRecord { id, estimated, revised, own_mark } = record
  judge = try judges.first_where(it => it.id == id)
  passing = passing_at(impact, own_mark)
  Row {
    id,
    name: judge.name,
    email: judge.email,
    estimated,
    revised,
    own_mark,
    passed: passing?.count,
    share: passing?.share,
  }
}

pub view JudgesTable(results: Report, judges: List<Judge>, is_final: Bool) {
  live columns = [
    column("name", "Judge"),
    column("email", "Email", cell_class: "wrap"),
    column("estimated", "Estimated", width: 112),
    column("revised", "Revised", hidden: not is_final, width: 104),
    column("own_mark", "Their own mark", width: 152),
    column("passed", "Would pass", hidden: results.impact is none, width: 120),
    column("share", "Share", hidden: results.impact is none, width: 88),
  ]
  live table = data_table.table(
    results.judges.filter_map(it => row_for(it, judges, results.impact)),
    row => row.id,
    @columns,
    default_sort: "name",
    is_paged: false,
  )

  // A printout gets handed round, so it leaves out the judges' names.
  <section class="screen-only">
    <hgroup>
      <h2>"The judges"</h2>
      <p>
        "A judge's own mark is where their estimates alone would put the pass mark, if they gave them all. Only you see this, and it isn't printed."
        if not is_final { " It goes by their first estimates until round two closes." }
      </p>
    </hgroup>
    <data_table.Table table={@table} label="Judges" class="judges">
      view cell(row, field) {
        match (field, row.passed, row.share) {
          ("passed", some(count), _) => "{locale.number(count)}"
          ("share", _, some(share)) => "{words.share(share)}"
          else => "{@table.cell_text(row, field)}"
        }
      }
    </data_table.Table>
  </section>
}
