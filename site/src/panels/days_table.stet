// The logbook's table of days, newest first.
import fields
import extra/data_table
import ../rules/days { DaySummary }
import ../rules/limits { Verdict }
import ../sentences
import ../session
import ../words

data DayRow {
  day: Text,
  incomplete: Text?,
  hottest: Text,
  coolest: Text,
  spread: Text,
  within: Text,
  verdict: Verdict,
}

DayRow is fields.Fields

const columns: List<data_table.Column> = [
  data_table.column("day", "Day", sortable: false),
  data_table.column("hottest", "Hottest", sortable: false, numeric: true),
  data_table.column("coolest", "Coolest", sortable: false, numeric: true),
  data_table.column("spread", "Largest spread", sortable: false, numeric: true),
  data_table.column("within", "Within limits", sortable: false, numeric: true),
]

fn day_row(summary: DaySummary) -> DayRow {
  logged = summary.to - summary.from
  DayRow {
    day: "Day {summary.number}",
    incomplete: summary.missing.map(missing => sentences.incomplete(missing)),
    hottest: words.degrees_if_known(summary.records.hottest),
    coolest: words.degrees_if_known(summary.records.coolest),
    spread: words.degrees_if_known(summary.records.largest_spread),
    within: "{summary.minutes_within.with_commas()} of {logged.with_commas()} min",
    verdict: summary.verdict,
  }
}

pub view DaysTable() {
  live rows = days.summarize(session.pour.logbook).reversed().map(summary => day_row(summary))
  live table = data_table.table(@rows, row => row.day, columns)

  // On a phone the rows become cards, and this is tall enough for both today's and yesterday's.
  <data_table.Table table={@table} label="Days" style.max-height="21rem">
    view cell(row, field) {
      match field {
        "day" => {
          {row.day}
          if row.incomplete is some(mark) { " " <small class="incomplete">{mark}</small> }
        }
        "within" => <span class={row.verdict.name}>{row.within}</span>
        else => "{@table.cell_text(row, field)}"
      }
    }
  </data_table.Table>
}
