// The logbook as CSV, with a row for every minute. No cell can have a comma or a quote in it.
import ./rules/limits { judge }
import ./rules/logbook { Logbook }
import ./rules/sensors { Sensor }

pub fn to_csv(logbook: Logbook) -> Text {
  var text = "minute,{Sensor.all.map(sensor => "{sensor.name}_celsius").join(",")},verdict\n"
  for minute, sample in logbook.minutes {
    readings = Sensor.all.map(
      sensor => sample.at(sensor).map(tenths => (F64(tenths) / 10.0).to_fixed(1)) else ""
    )
    text.add("{minute},{readings.join(",")},{judge(sample, logbook.limits).verdict().name}\n")
  }

  text
}
