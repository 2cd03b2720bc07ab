// How many candidates the pass mark passes, and how many the marks near it would.
import fields
import locale
import extra/data_table { column }
import ../../src/impact { Impact }
import ./score_chart { ScoreChart }
import ./words

// With `can_fold`, the chart and the nearby marks wait behind a button, but are still printed.
pub view ImpactView(impact: Impact, is_final: Bool, can_fold: Bool = false) {
  var is_open = false
  live mark = impact.at_mark.mark
  live mark_name = if is_final { "pass mark" } else { "provisional mark" }

  <div class="card stack impact" class.compact={can_fold}>
    <div class="row">
      <hgroup>
        <h2>
          "The {@mark_name} of {@mark} {if is_final { "passes" } else { "would pass" }} {words.passing(impact.at_mark)}"
        </h2>
        if is_final {
          <p>
            "Round one's mark of {impact.at_first_mark.mark} would pass {words.passing(impact.at_first_mark)}."
          </p>
        }
        <p>
          "{locale.number(impact.sat)} sat, and {locale.number(impact.absent)} {if impact.absent == 1 { "was" } else { "were" }} absent. Scores entered {locale.date_time(impact.entered)}."
        </p>
      </hgroup>
      if can_fold {
        <button
          class="small screen-only"
          aria-expanded={@is_open}
          on.click={@is_open = not @is_open}
        >
          "Chart and nearby marks"
        </button>
      }
    </div>
    <div class.print-only={can_fold and not @is_open}>
      <div class="detail">
        <ScoreChart bars={impact.bars} mark={@mark} mark_name={@mark_name}/>
        <NearbyMarks impact={impact} mark_name={@mark_name}/>
      </div>
    </div>
  </div>
}

data Row { mark: Int, count: Text, share: Text }

Row is fields.Fields

view NearbyMarks(impact: Impact, mark_name: Str) {
  live columns = [
    column("mark", "Mark", sortable: false),
    column("count", "Would pass", sortable: false, numeric: true),
    column("share", "Share", sortable: false, numeric: true),
  ]
  live rows = impact.nearby.map(it => Row {
    mark: it.mark,
    count: locale.number(it.count),
    share: words.share(it.share),
  })

  live table = data_table.table(@rows, row => "{row.mark}", @columns)

  <div class="stack">
    <h3>"Near the {mark_name}"</h3>
    <data_table.Table table={@table} label="Nearby marks" cards={false} class="nearby">
      view cell(row, field) {
        <span class.at-mark={row.mark == impact.at_mark.mark}>
          "{@table.cell_text(row, field)}"
        </span>
      }
    </data_table.Table>
  </div>
}
