// The maturity at each sensor, and the strength that's estimated from it.
import fields
import extra/data_table
import ../rules/maturity { final_strength }
import ../rules/sensors { Sensor }
import ../session
import ../words

data StrengthRow { sensor: Text, maturity: Int, strength: Int }

StrengthRow is fields.Fields

const columns: List<data_table.Column> = [
  data_table.column("sensor", "Sensor", sortable: false),
  data_table.column("maturity", "Maturity", sortable: false, numeric: true),
  data_table.column("strength", "Strength", sortable: false, numeric: true),
]

pub view Strength() {
  live rows = Sensor.all.map(sensor => StrengthRow {
    sensor: sensor.label,
    maturity: session.pour.logbook.maturity.degree_hours(sensor),
    strength: session.pour.logbook.maturity.strength(sensor),
  })

  live table = data_table.table(@rows, row => row.sensor, columns)

  <section class="panel strength">
    <h2>"Estimated strength"</h2>
    <data_table.Table table={@table} label="Estimated strength" cards={false}>
      view cell(row, field) {
        match field {
          "sensor" => "{row.sensor}"
          "maturity" => "{row.maturity.with_commas()} °C·h"
          else => <StrengthBar strength={row.strength}/>
        }
      }
    </data_table.Table>
    <small class="muted">
      "Maturity adds up warmth and time. A failed sensor earns none until it's repaired."
    </small>
  </section>
}

view StrengthBar(strength: Int) {
  <span
    class="bar"
    class.enough={session.pour.limits().is_strong_enough(strength)}
    style.background-size="{100 * strength / final_strength}% 3px, 100% 3px"
  >
    "{words.tenths(strength)} MPa"
  </span>
}
