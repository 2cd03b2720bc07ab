// Where the chair enters a paper's scores, looks through them, and replaces or removes them.
import calls
import fields
import icons { Icon }
import locale
import extra/data_table { column }
import widgets/dialog
import ../../src/candidates { Receipt }
import ./exporting { PassListButton }
import ./paste_dialog { PasteDialog }
import ./words

pub view ScoresBar(paper_id: Text, receipt: Receipt?, is_final: Bool) {
  live decision = calls.deciding_on(receipt)
  var is_pasting = false
  var is_looking = false

  fn enter(pasted: Text) {
    if receipt is some(saved) {
      detail = "The saved list of {words.candidates(saved.count)} will be lost."
      is_sure = await dialog.confirm(
        "Replace the scores?",
        detail: detail,
        accept: "Replace them",
        is_destructive: true,
      )
      if not is_sure { return }
    }

    await Server.candidates.enter(paper_id, @decision.seen, pasted)
    @is_pasting = false
  }

  action remove() {
    skip if running

    if await dialog.confirm(
      "Remove the scores?",
      detail: "The saved list will be lost, along with its counts and its chart.",
      accept: "Remove them",
      is_destructive: true,
    ) {
      await Server.candidates.remove(paper_id, @decision.seen)
    }
  }

  // The dialogs name candidates, so none of this is printed.
  <div class="screen-only">
    <div class="row scores-bar" tabindex="-1">
      if receipt is some(saved) {
        <p>
          <b>"{words.candidates(saved.count)} saved"</b>
          <span class="muted">" · {locale.date_time(saved.entered)}"</span>
        </p>
        if is_final { <PassListButton paper_id={paper_id}/> }
        <button class="small" on.click={@is_looking = true}>"See the list"</button>
        <div class="row">
          <button class="small" on.click={@is_pasting = true}>"Replace scores"</button>
          <button class="small" on.click={remove()}>"Remove scores"</button>
        </div>
      } else {
        <p class="muted">"Enter the candidates' scores to see how many would pass."</p>
        <button class="small" on.click={@is_pasting = true}>
          <Icon name={icons.clipboard_paste}/>"Paste scores"
        </button>
      }
    </div>
    if @is_pasting {
      <PasteDialog
        paper_id={paper_id}
        title="Paste the scores"
        label="One candidate on each line"
        example="Okafor, Ada, 11"
        accept="Save the scores"
        is_secret
        on.paste={await enter(value)}
        on.close={@is_pasting = false}
      >
        "Copy the candidates' numbers or names from a spreadsheet, with each score or “absent” in the last column. Or end each line with a comma, a space and the score. Only you will see who they are."
      </PasteDialog>
    }
    if @is_looking {
      <ListDialog paper_id={paper_id} on.close={@is_looking = false}/>
    }
  </div>
}

data Row { place: Int, name: Text, score: Int? }

Row is fields.Fields

// The list may be long, so it's only fetched and followed while this is open.
view ListDialog(paper_id: Text, on.close) {
  live listed = Server.candidates.list(paper_id)
  live rows = @listed.map(saved => List.filled_by(saved.size, i => Row {
    place: i + 1,
    name: saved[i].name,
    score: saved[i].score,
  }))

  live columns = [
    column("place", "Order", width: 84, searchable: false),
    column("name", "Candidate", cell_class: "wrap"),
    column("score", "Score", width: 88, searchable: false),
  ]
  live table = data_table.table(@rows, row => "{row.place}", @columns, default_sort: "place")

  <dialog.Dialog aria-label="The candidates" on.close={on.close()}>
    <div class="stack">
      <h2>"The candidates"</h2>
      <data_table.Search table={@table} label="Find a candidate" data-never-store=""/>
      <data_table.Table
        table={@table}
        label="Candidates"
        empty="The scores have been removed."
        cards={false}
        class="candidates"
      >
        view cell(row, field) {
          if field == "score" and row.score is none {
            "Absent"
          } else {
            "{@table.cell_text(row, field)}"
          }
        }
      </data_table.Table>
      <data_table.Footer table={@table}/>
      <button on.click={on.close()}>"Close"</button>
    </div>
  </dialog.Dialog>
}
