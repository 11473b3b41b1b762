expect degrees(415) == "41.5 °C" and degrees(0) == "0.0 °C" and degrees(-4) == "−0.4 °C"
expect reading(none) == "No signal"
expect degrees_if_known(415) == "41.5 °C" and degrees_if_known(none) == "—"
expect moment(0) == "Day 1, 00:00" and moment(2 * day + 9 * hour + 15) == "Day 3, 09:15"
expect moment(14 * day) == "Day 14, 24:00"
expect duration(0) == "0 min" and duration(120) == "2 h" and duration(day + 45) == "1 d 45 min"
