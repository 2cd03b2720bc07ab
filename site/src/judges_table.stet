// For the chair: how strict or lenient each judge was.
import fields
import extra/data_table { column }
import ../../src/report { JudgeRecord }
import ./naming { Judge }

data Row { id: Text, name: Text, email: Text, estimated: Int, revised: Int, own_mark: Int? }

Row is fields.Fields

fn row_for(record: JudgeRecord, judges: [Judge]) -> Row? {
  JudgeRecord { id, estimated, revised, own_mark } = record
  judge = try judges.first_where(it => it.id == id)
  Row { id, name: judge.name, email: judge.email, estimated, revised, own_mark }
}

pub view JudgesTable(records: List<JudgeRecord>, judges: List<Judge>, is_final: Bool) {
  live columns = [
    column("name", "Judge"),
    column("email", "Email", cell_class: "wrap"),
    column("estimated", "Estimated", width: 112),
    column("revised", "Revised", hidden: not is_final, width: 104),
    column("own_mark", "Their own mark", width: 152),
  ]
  live table = data_table.table(
    records.filter_map(it => row_for(it, judges)),
    row => row.id,
    @columns,
    default_sort: "name",
    is_paged: false,
  )

  // A printout gets handed round, so it leaves out the judges' names.
  <section class="screen-only">
    <hgroup>
      <h2>"The judges"</h2>
      <p>
        "A judge's own mark is where their estimates alone would put the pass mark, if they gave them all. Only you see this, and it isn't printed."
      </p>
    </hgroup>
    <data_table.Table table={@table} label="Judges" class="judges"/>
  </section>
}
