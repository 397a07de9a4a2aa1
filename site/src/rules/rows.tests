import ./notation { notation_of, row_of, shadows_of }

test "each lamp reads its own letters, in order" {
  row = row_of(9, "Cr Gb Rrgb Argb Nr Kg Pb Ergb")
  expect shadows_of(row) == ["CRANE", "RAKE", "GRAPE"]
  expect row.free_stands() == 1
  expect shadows_of(Row(9)) == ["", "", ""]
}

test "a full row takes no more glass until one is removed" {
  var row = row_of(2, "Ar Bg")
  expect row.insert(1, 'C', Tint.only(:blue)) fails Refusal.no_free_stand
  row.remove(0)
  row.insert(0, 'C', Tint.only(:blue))
  expect notation_of(row) == "Cb Bg"
  expect row.glasses[0].id != row.glasses[1].id
}

test "a glass can be tinted for any lamp, but can't be left clear" {
  var row = row_of(2, "Ar")
  expect row.toggle(0, :red) fails Refusal.would_be_clear
  row.toggle(0, :blue)
  row.toggle(0, :red)
  expect notation_of(row) == "Ab"
}

test "a glass moves either way, and the others keep their order" {
  var row = row_of(4, "Ar Bg Cb Dr")
  row.move(0, 2)
  expect notation_of(row) == "Bg Cb Ar Dr"
  row.move(3, 0)
  expect notation_of(row) == "Dr Bg Cb Ar"
}

test "a saved row takes more glass, even if it has the largest id" {
  glass = `{"id":9223372036854775807,"letter":65,"tint":{"red":true,"green":false,"blue":false}}`
  var row = json.decode<Row>("\{\"stands\":9,\"glasses\":[{glass}]}")
  row.insert(1, 'B', Tint.only(:blue))
  expect notation_of(row) == "Ar Bb"
}

test "any row that can be read takes glass until its stands are full" (glasses: List<Glass>) {
  text = "\{\"stands\":{glasses.size + 3},\"glasses\":{json.encode(glasses)}}"
  var row = json.try_decode<Row>(text) else return
  for _ in 0..3 { row.insert(0, 'A', Tint.only(:red)) }

  expect row.free_stands() == 0 and row.glasses[3..] == glasses
}
