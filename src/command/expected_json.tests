// Writes the JSON that a test expects.

// Returns the end of the JSON, from the list of cartons on. A row is like one in the report's
// table, without the carton's number: its layer, position, two or three sizes, support and load.
pub fn cartons_json(rows: [Str]) -> Text {
  `"cartons":[` + rows.map(row => carton_json(row)).join(",") + `]}` + "\n"
}

fn carton_json(row: Str) -> Text {
  words = row.words().list()
  var names: List<Str> = ["x", "y", "z", "size_x", "size_y", "support_percent", "load"]
  if words.size == 9 { names.insert(5, "size_z") }
  var members: List<Text> = [`"layer":` + words[0]]
  for at, amount in words[1..] {
    (whole, places) = amount.cut('.')
    members.push("\"{names[at]}\":{whole}.{(places else "").pad_end(3, '0')}")
  }

  `{` + members.join(",") + `}`
}
