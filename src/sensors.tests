import ./fixtures { lane, vehicle }

test "a reading has an id, a class and an axle count" {
  expect parse(lane(), each("A-17 BUS 3", " A-17\tbus  3 ")) == vehicle("A-17", "BUS", 3)
}

test "a bad reading says what's wrong" {
  expect parse(lane(), each("17 BUS", "17 BUS 3 4")) fails :wrong_shape
  expect parse(lane(), concat([[u8(0xff)], " BUS 3"])) fails :wrong_shape
  expect parse(lane(), "1,7 BUS 3") fails :bad_id
  expect parse(lane(), "17 BUS {each("-1", "2.5", "99999999999999999999")}") fails :bad_axles
}

test "a sensed code isn't completed" { expect parse(lane(), "17 BU 3") fails :unknown_class }
