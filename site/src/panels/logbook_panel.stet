// The counts of minutes, and the tabs for the logbook's three tables.
import browser
import icons { Icon }
import widgets/tabs
import ../rules/logbook { Tally }
import ../session
import ../spreadsheet
import ./cleared_minutes { ClearedMinutes }
import ./days_table { DaysTable }
import ./diary_table { DiaryTable }
import ./incidents_table { IncidentsTable }

table Sheet | label: Str {
  incidents | "Gaps and breaches"
  diary     | "Diary"
  days      | "Days"
}

pub view LogbookPanel() {
  var sheet = Sheet.incidents

  <section class="panel logbook">
    <header>
      <h2>"Logbook"</h2>
      <button class="ghost small" on.click={download()}>
        <Icon name={icons.download}/>"Download CSV"
      </button>
    </header>
    <TallyFigures tally={session.pour.logbook.tally}/>
    <ClearedMinutes/>
    <tabs.Tabs
      id="logbook"
      aria-label="Logbook"
      items={Sheet.all}
      selected={@sheet}
      on.select={@sheet = value}
    >
      view label(tab) { "{tab.label}" }
    </tabs.Tabs>
    <tabs.Panel id="logbook">
      match @sheet {
        :incidents => <IncidentsTable/>
        :diary => <DiaryTable/>
        :days => <DaysTable/>
      }
    </tabs.Panel>
  </section>
}

fn download() {
  Files.download(File([spreadsheet.to_csv(session.pour.logbook)], "logbook.csv"))
}

view TallyFigures(tally: Tally) {
  <dl class="tally">
    <div><dt class="within">"Within limits"</dt><dd>"{tally.within.with_commas()} min"</dd></div>
    <div><dt class="outside">"Outside limits"</dt><dd>"{tally.outside.with_commas()} min"</dd></div>
    <div><dt class="gap">"Gaps"</dt><dd>"{tally.gap.with_commas()} min"</dd></div>
  </dl>
}
