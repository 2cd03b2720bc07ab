// For the chair: how strict or lenient each judge was.
import fields
import extra/data_table { column }
import ../../src/report { JudgeRecord }

data Row { id: Text, name: Text, estimated: Int, revised: Int, own_mark: Int? }

Row is fields.Fields

fn Row.new(judge: JudgeRecord) -> Row {
  JudgeRecord { id, name, estimated, revised, own_mark } = judge
  Row { id, name, estimated, revised, own_mark }
}

pub view JudgesTable(judges: List<JudgeRecord>, is_final: Bool) {
  live columns = [
    column("name", "Judge"),
    column("estimated", "Estimated"),
    column("revised", "Revised", hidden: not is_final),
    column("own_mark", "Their own mark"),
  ]
  live table = data_table.table(
    judges.map(it => Row(it)),
    row => row.id,
    @columns,
    default_sort: "name",
    is_paged: false,
  )

  // A printout gets handed round, so it leaves out the judges' names.
  <section class="screen-only">
    <hgroup>
      <h2>"The judges"</h2>
      <p>
        "A judge's own mark is where their estimates alone would put the pass mark, if they gave them all. Only you see this, and it isn't printed."
      </p>
    </hgroup>
    <data_table.Table table={@table} label="Judges" class="judges"/>
  </section>
}
