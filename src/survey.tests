fn with_den(sides: Str) -> Survey {
  source = `{"unit":"ft","entrance":"Den","doors":[],"rooms":[{"name":"Den",SIDES}]}`
  Survey(json.decode_strict<Notes>(source.replace("SIDES", sides)))
}

test "a survey forgets which side was the length" {
  sides = each(`"length":12.5,"width":9`, `"length":9,"width":12.5`)
  expect with_den(sides).rooms == [Sides { short: 9, long: 12.5 }]
}

test "a side that's out of range or too precise is refused" {
  width = each("0", "-3", "1000000.001", "3.0005")
  expect with_den("\"length\":9,\"width\":{width}") fails json.Error { path: "rooms[0].width", .. }
}
