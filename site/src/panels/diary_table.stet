// The logbook's table of what has been done, newest first.
import fields
import extra/data_table
import ../rules/diary { Diary, DiaryRow }
import ../sentences
import ../session
import ../words

// Several entries can share a minute, so their position is what tells them apart.
data WordedRow { position: Int, time: Text, deed: Text }

WordedRow is fields.Fields

const columns: List<data_table.Column> = [
  data_table.column("time", "When", sortable: false),
  data_table.column("deed", "What was done", sortable: false, cell_class: "wrap"),
]

fn worded(position: Int, row: DiaryRow) -> WordedRow {
  WordedRow { position, time: words.moment(row.entry.minute), deed: sentences.deed(row) }
}

pub view DiaryTable() {
  live diary = Diary(session.pour)
  live rows = @diary.rows()
  live worded_rows = List.filled_by(@rows.size, position => worded(position, @rows[position]))
  live table = data_table.table(@worded_rows.reversed(), row => "{row.position}", columns)

  <data_table.Table
    table={@table}
    label="Diary"
    cards={false}
    empty="Nothing has been changed since the handover."
    style.max-height="15rem"
  />
  if @table.page_count > 1 { <data_table.Footer table={@table}/> }
}
