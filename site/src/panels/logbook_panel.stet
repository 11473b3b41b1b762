// The count of minutes, the list of gaps and breaches, the diary of what has been done, and a
// summary of each day.
import browser
import fields
import icons { Icon }
import extra/data_table
import widgets/tabs
import ../rules/commands { DiaryEntry }
import ../rules/limits { Limits }
import ../rules/logbook { Episode, Tally }
import ../rules/weakness { WeakUncovering }
import ../sentences
import ../session
import ../spreadsheet
import ../words
import ./days_table { DaysTable }

table Sheet | label: Str {
  incidents | "Gaps and breaches"
  diary     | "Diary"
  days      | "Days"
}

pub view LogbookPanel() {
  var sheet = Sheet.incidents

  <section class="panel logbook">
    <header>
      <h2>"Logbook"</h2>
      <button class="ghost small" on.click={download()}>
        <Icon name={icons.download}/>"Download CSV"
      </button>
    </header>
    <TallyFigures tally={session.pour.logbook.tally}/>
    <ClearedMinutes/>
    <tabs.Tabs
      id="logbook"
      aria-label="Logbook"
      items={Sheet.all}
      selected={@sheet}
      on.select={@sheet = value}
    >
      view label(tab) { "{tab.label}" }
    </tabs.Tabs>
    <tabs.Panel id="logbook">
      match @sheet {
        :incidents => <Incidents/>
        :diary => <Diary/>
        :days => <DaysTable/>
      }
    </tabs.Panel>
  </section>
}

fn download() {
  Files.download(File([spreadsheet.to_csv(session.pour.logbook)], "logbook.csv"))
}

view TallyFigures(tally: Tally) {
  <dl class="tally">
    <div><dt class="within">"Within limits"</dt><dd>"{tally.within.with_commas()} min"</dd></div>
    <div><dt class="outside">"Outside limits"</dt><dd>"{tally.outside.with_commas()} min"</dd></div>
    <div><dt class="gap">"Gaps"</dt><dd>"{tally.gap.with_commas()} min"</dd></div>
  </dl>
}

// The trace that looser limits leave, which the report shows too.
pub view ClearedMinutes() {
  live minutes = session.pour.logbook.cleared

  if @minutes > 0 {
    <p class="outside">
      "{@minutes.with_commas()} min broke the limits in force at the time, and break none of today's."
    </p>
  }
}

data IncidentRow { from: Text, to: Text, minutes: Int, is_gap: Bool, cause: Text }

IncidentRow is fields.Fields

const incident_columns: List<data_table.Column> = [
  data_table.column("from", "From", sortable: false, cell_class: "wrap"),
  data_table.column("to", "To", sortable: false, cell_class: "wrap"),
  data_table.column("minutes", "Minutes"),
  data_table.column("cause", "What happened", sortable: false, cell_class: "wrap"),
]

fn incident_row(incident: Episode) -> IncidentRow {
  is_gap = incident.finding.verdict() == :gap
  trouble = sentences.trouble(incident.finding, session.pour.limits())
  IncidentRow {
    from: words.moment(incident.from),
    to: words.moment(incident.to),
    minutes: incident.to - incident.from,
    is_gap,
    cause: "{if is_gap { "Gap" } else { "Breach" }}: {trouble}",
  }
}

view Incidents() {
  live rows = session.pour.logbook.incidents().reversed().map(incident => incident_row(incident))
  live table = data_table.table(@rows, row => row.from, incident_columns)

  <data_table.Table
    table={@table}
    label="Gaps and breaches"
    cards={false}
    empty="No gaps or breaches so far."
    style.max-height="15rem"
  >
    view cell(row, field) {
      match field {
        "minutes" => "{row.minutes.with_commas()}"
        "cause" => <span class={if row.is_gap { "gap" } else { "outside" }}>
          {row.cause}
        </span>
        else => "{@table.cell_text(row, field)}"
      }
    }
  </data_table.Table>
  if @table.page_count > 1 { <data_table.Footer table={@table}/> }
}

// Several entries can share a minute, so their position is what tells them apart.
data DiaryRow { position: Int, time: Text, deed: Text }

DiaryRow is fields.Fields

const diary_columns: List<data_table.Column> = [
  data_table.column("time", "When", sortable: false),
  data_table.column("deed", "What was done", sortable: false, cell_class: "wrap"),
]

fn diary_rows(
  entries: [DiaryEntry],
  first_limits: Limits,
  weaknesses: [WeakUncovering?],
) -> List<DiaryRow> {
  var rows = List<DiaryRow>(), limits = first_limits
  for position, entry in entries {
    var deed = sentences.deed(entry.command, limits)
    if weaknesses[position] is some(weak) { deed.add(" {sentences.how_weak(weak)}") }
    rows.push(DiaryRow { position, time: words.moment(entry.minute), deed })
    if entry.command is :set_limits(chosen) { limits = chosen }
  }

  rows
}

view Diary() {
  live entries = session.pour.diary
  live first_limits = session.pour.first_limits
  live weaknesses = weakness.weakness_by_row(session.pour)
  live rows = diary_rows(@entries, @first_limits, @weaknesses)
  live table = data_table.table(@rows.reversed(), row => "{row.position}", diary_columns)

  <data_table.Table
    table={@table}
    label="Diary"
    cards={false}
    empty="Nothing has been changed since the handover."
    style.max-height="15rem"
  />
  if @table.page_count > 1 { <data_table.Footer table={@table}/> }
}
