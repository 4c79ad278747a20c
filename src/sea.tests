import ./helpers { at }

test "every cell is found again by its name and by its index" {
  for index, cell in cells {
    expect parse_cell(cell.name()) == cell
    expect cell.index() == index
  }
}

test "names outside the sea are refused" {
  expect parse_cell(each("", "a", "a0", "s1", "a10", "1a", "é")) is none
}

test "the layers are three rows each" {
  expect at(each("a1", "o3")).layer() == :twilight
  expect at(each("a4", "o6")).layer() == :midnight
  expect at(each("a7", "o9")).layer() == :abyss
}

test "boundaries muffle a wake" {
  expect at("a1").distance(at("c3")) == 4
  expect at("a1").muffled_distance(at("c3")) == 4
  expect at("a3").muffled_distance(at("a4")) == 2
  expect at("a7").muffled_distance(at("a3")) == 6
}

test "a neighborhood stops at the edges" {
  expect at("h5").within(2).size == 13
  expect at("a1").within(1) == [at("a1"), at("b1"), at("a2")]
}

test "bearings go around the compass" {
  around = ["h2", "j3", "k4", "i6", "h6", "f6", "e5", "g4"]
  expect around.map(name => at("h5").bearing(at(name))) == Bearing.all
}
