// Which windows are overtaken, as their marks show it.
import ./operator { Operator, delete, has_legend, up, window_rows }
import ./samples { gateway_and_queue, moment }

// Both systems are in the set, and the focus is on the windows.
fn operator_on(date: Str) -> Operator {
  var operator = Operator.new(now: moment("{date}T00:00:00Z"), systems: gateway_and_queue)
  _ = operator.press("auth\roq\r\t")
  operator
}

fn rows_for(zone_and_hours: Str, now: Str, zone_name: Str = "UTC") -> List<Text> {
  systems = "a,{zone_and_hours}"
  var operator = Operator.new(now: moment(now), zone_name: zone_name, systems: systems)
  window_rows(operator.press("a\r"))
}

test "an overtaken window is marked" {
  var operator = operator_on("2027-03-13")
  frame = operator.press("")
  expect window_rows(frame)
    == ["Tue 20:00-Tue 22:00 2h!", "Wed 20:00-Wed 22:00 2h!", "Sun 22:00-Mon 02:00 4h! longest"]
  expect has_legend(frame)
}

test "the marks go with the system whose clock changes" {
  var operator = operator_on("2027-03-13")
  frame = operator.press("\r\r\t{up}{delete}")
  expect window_rows(frame).size == 3 and not frame.text().contains("!")
}

test "a window that comes around before the change has no mark" {
  var operator = operator_on("2027-03-10")
  expect window_rows(operator.press("")).map(row => row.contains("!")) == [true, false, true]
}

test "a window that's under way counts from its following start" {
  var on_monday = operator_on("2027-03-08"), on_sunday = operator_on("2027-03-07")
  expect window_rows(on_monday.press("")).map(row => row.contains("!")) == [false, false, true]
  expect not on_sunday.press("").text().contains("!")
}

test "a later day shows the new times, with no marks" {
  var operator = operator_on("2027-03-15")
  frame = operator.press("")
  expect window_rows(frame)
    == ["Tue 19:00-Tue 21:00 2h", "Wed 19:00-Wed 21:00 2h", "Sun 21:00-Mon 01:00 4h longest"]
  expect not has_legend(frame)
}

test "a window may end exactly at the change, and all week is never overtaken" {
  (allowed, row) = each(
    ("Sun 00:00-02:00", "Sun 05:00-Sun 07:00 2h longest"),
    ("Sun 00:00-02:01", "Sun 05:00-Sun 07:01 2h 1m! longest"),
    ("all week", "all week 168h longest"),
    ("daily 00:00-24:00", "all week 168h longest"),
  )
  expect rows_for("America/New_York,{allowed}", "2027-03-13T00:00:00Z") == [row]
}

test "the operator's own clock counts too" {
  expect rows_for(
    "UTC,Sat 00:00-01:00; Sun 10:00-12:00",
    "2027-03-27T00:00:00+01:00",
    "Europe/Berlin",
  ) == ["Sat 01:00-Sat 02:00 1h", "Sun 11:00-Sun 13:00 2h! longest"]
}

test "a window that starts just as the clocks are read isn't under way, but is a second later" {
  (time, row) = each(
    ("00:00:00", "Sat 00:00-Sat 02:00 2h longest"),
    ("00:00:01", "Sat 00:00-Sat 02:00 2h! longest"),
  )
  expect rows_for("Europe/Berlin,Sat 00:00-02:00", "2027-03-27T{time}+01:00", "Europe/Berlin")
    == [row]
}

test "a long window can be overtaken by a change that's more than a week away" {
  expect rows_for("America/New_York,Mon 00:00-Sun 12:00", "2027-03-02T00:00:00Z")
    == ["Mon 05:00-Sun 17:00 156h! longest"]
}
