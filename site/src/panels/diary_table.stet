// The logbook's table of what has been done, newest first.
import fields
import extra/data_table
import ../rules/diary { DiaryRow, diary_rows }
import ../sentences
import ../session
import ../words

// Several entries can share a minute, so their position is what tells them apart.
data WordedRow { position: Int, time: Text, deed: Text }

WordedRow is fields.Fields

const columns: List<data_table.Column> = [
  data_table.column("time", "When", sortable: false),
  data_table.column("deed", "What was done", sortable: false, cell_class: "wrap"),
]

fn worded(position: Int, row: DiaryRow) -> WordedRow {
  WordedRow { position, time: words.moment(row.entry.minute), deed: sentences.deed(row) }
}

pub view DiaryTable() {
  // These stay the same as the clock runs, so they aren't worded again at each step.
  live rows = diary_rows(session.pour)
  live worded_rows = List.filled_by(@rows.size, position => worded(position, @rows[position]))
  live table = data_table.table(@worded_rows.reversed(), row => "{row.position}", columns)

  <data_table.Table
    table={@table}
    label="Diary"
    cards={false}
    empty="Nothing has been changed since the handover."
    style.max-height="15rem"
  />
  if @table.page_count > 1 { <data_table.Footer table={@table}/> }
}
