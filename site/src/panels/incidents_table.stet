// The logbook's table of gaps and breaches, newest first.
import fields
import extra/data_table
import ../rules/logbook { Episode }
import ../sentences
import ../session
import ../words

data IncidentRow { from: Text, to: Text, minutes: Int, is_gap: Bool, cause: Text }

IncidentRow is fields.Fields

const columns: List<data_table.Column> = [
  data_table.column("from", "From", sortable: false, cell_class: "wrap"),
  data_table.column("to", "To", sortable: false, cell_class: "wrap"),
  data_table.column("minutes", "Minutes"),
  data_table.column("cause", "What happened", sortable: false, cell_class: "wrap"),
]

fn incident_row(incident: Episode) -> IncidentRow {
  is_gap = incident.finding.verdict() == :gap
  trouble = sentences.trouble(incident.finding, session.pour.limits())
  IncidentRow {
    from: words.moment(incident.from),
    to: words.moment(incident.to),
    minutes: incident.to - incident.from,
    is_gap,
    cause: "{if is_gap { "Gap" } else { "Breach" }}: {trouble}",
  }
}

pub view IncidentsTable() {
  live rows = session.pour.logbook.incidents().reversed().map(incident => incident_row(incident))
  live table = data_table.table(@rows, row => row.from, columns)

  <data_table.Table
    table={@table}
    label="Gaps and breaches"
    cards={false}
    empty="No gaps or breaches so far."
    style.max-height="15rem"
  >
    view cell(row, field) {
      match field {
        "minutes" => "{row.minutes.with_commas()}"
        "cause" => <span class={if row.is_gap { "gap" } else { "outside" }}>
          {row.cause}
        </span>
        else => "{@table.cell_text(row, field)}"
      }
    }
  </data_table.Table>
  if @table.page_count > 1 { <data_table.Footer table={@table}/> }
}
