// Writes the JSON that a test expects.

// Each row has the layer, position and size of a carton that's fully supported, and then its load.
pub fn cartons_json(rows: [([Int; 7], Str)]) -> Text {
  cartons = rows.map(((numbers, load)) => {
    var members: List<Text> = [`"layer":` + "{numbers[0]}"]
    for at, name in ["x", "y", "z", "size_x", "size_y", "size_z"] {
      members.push("\"{name}\":{numbers[at + 1]}.000")
    }

    `{` + members.join(",") + `,"support_percent":100.000,"load":` + load + `}`
  })

  `"cartons":[` + cartons.join(",") + `]}` + "\n"
}

// Each row has the layer, position, size and load of a carton that's fully supported.
pub fn rows_json(rows: [Str]) -> Text {
  cartons = rows.map(row => {
    words = row.words().list()
    names = ["x", "y", "z", "size_x", "size_y", "size_z"]
    var members: List<Text> = [`"layer":` + words[0]]
    for at, word in words[1..words.size - 1] { members.push(json_member(names[at], word)) }
    members.push(json_member("support_percent", "100"))
    members.push(json_member("load", words[words.size - 1]))
    `{` + members.join(",") + `}`
  })

  `"cartons":[` + cartons.join(",") + `]}` + "\n"
}

fn json_member(name: Str, amount: Str) -> Text {
  (whole, places) = amount.cut('.')
  "\"{name}\":{whole}.{(places else "").pad_end(3, '0')}"
}
