const cold = `{"sensor":"cold","every":"60s","fields":["seq"],"columns":[],"separator":"comma",`
  + `"lines":[],"bytes":[],"normal_hold":2,"hold_limit":6,"short_replays":false}`

test sensor_name {
  "cold"          => "cold"
  "week/cold//"   => "cold"
  "/week/../cold" => "cold"
  "cold/."        => "."
  "/"             => ""
}

test "any line reads back as it was written" (line: Line) {
  expect lines_for([line.sensor], line.text()) == [line]
}

test "a line is written with its keys in order" {
  text = cold.replace(`"bytes":[]`, `"bytes":["8-9","0-7"]`)
  expect lines_for(["cold"], text)[0].text() == "{text}\n"
}

test "files may be joined and edited" {
  spare = cold.replace("cold", "spare").replace("60s", "5m")
  hot = ` { "short_replays": true, "hold_limit": 1439, "normal_hold": 288, "bytes": [],`
    + ` "lines": [], "separator": "tab", "columns": ["2"], "fields": [], "every": "1m",`
    + ` "sensor": "hot" }`
  lines = lines_for(["hot", "cold"], "\n{cold}\r\n \t\r\n{spare}\n\u{feff}{hot}")
  expect lines.map(line => (line.layout.masks(), line.baseline)) == [
    (
      [:column(:numbered(2), :tab)],
      Baseline { normal_hold: 288, hold_limit: 1_439, short_replays: true },
    ),
    ([:field("seq")], Baseline { normal_hold: 2, hold_limit: 6, short_replays: false }),
  ]
}

test "a wrong line is refused by its number, even if it's another sensor's" {
  (right, wrong) = each(
    ("}", ""),
    ("}", "}}"),
    ("}", `,"note":""}`),
    ("}", `,"hold_limit":6}`),
    (`"sensor":"cold",`, ""),
    (`"every":"60s",`, ""),
    (`"fields":["seq"],`, ""),
    (`"columns":[],`, ""),
    (`"separator":"comma",`, ""),
    (`"lines":[],`, ""),
    (`"bytes":[],`, ""),
    (`"normal_hold":2,`, ""),
    (`"hold_limit":6,`, ""),
    (`,"short_replays":false`, ""),
    (`"60s"`, "60"),
    ("60s", "60"),
    ("60s", "0s"),
    ("60s", "-1m"),
    ("60s", "1500ns"),
    ("seq", " "),
    (`["seq"]`, "null"),
    (`"columns":[]`, `"columns":[2]`),
    (`"columns":[]`, `"columns":[""]`),
    ("comma", "colon"),
    (`"lines":[]`, `"lines":[""]`),
    (`"bytes":[]`, `"bytes":["7-0"]`),
    (":2", ":0"),
    (":2", ":289"),
    (":6", ":0"),
    (":6", ":1440"),
    (":6", ":6.5"),
    ("false", "0"),
  )

  file = "{cold.replace("cold", "hot")}\n\n{cold.replace(right, wrong)}\n"
  expect lines_for(["hot"], file) fails :invalid(3, _)
}

test "each sensor has to have just one line, and the folders one interval" {
  hot = cold.replace("cold", "hot")
  expect lines_for(["hot"], "{cold}\n{hot}\n{cold}") fails :repeated(3, "cold")
  expect lines_for(
    ["hot", "cold"],
    each(hot, "{hot}\n{cold.replace("cold", "Cold")}"),
  ) fails :lacks("cold")
  expect lines_for(["hot", "cold"], "{hot}\n{cold.replace("60s", "61s")}") fails :intervals_differ(
    "hot",
    "cold",
  )
}
