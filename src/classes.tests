import csv
import ./fixtures { class, lane }

fn parse_rows(rows: Str) -> ClassTable { ClassTable.parse("code,name,max_axles,fare\n{rows}") }

fn completed(typed: Str) -> Text {
  lane().complete(typed).map(found => "{found.code}").join(" ")
}

test "a table keeps its classes in order" {
  expect class("MOTO")
    == Class { code: "MOTO", name: "Motorcycle", max_axles: 2, fare: 1.50, rank: 0 }
  expect class("HEAVY")
    == Class { code: "HEAVY", name: "Articulated truck", max_axles: none, fare: 14, rank: 5 }
}

test "a table may have spaces around its cells, and a free class" {
  expect parse_rows(" 0 , Ambulance , 3 , 0\n").classes
    == [Class { code: "0", name: "Ambulance", max_axles: 3, fare: 0, rank: 0 }]
}

test "a table needs a class, and can't repeat a code" {
  expect parse_rows("") fails TableError.no_classes
  expect parse_rows("CAR,Car,2,3\ncar,Car,2,4\n") fails TableError.repeated_code("car")
}

test "a bad cell is refused" {
  row = each(
    ",Car,2,3",
    "/total,Car,2,3",
    "C R,Car,2,3",
    "C,Car,-1,3",
    "C,Car,two,3",
    "C,Car,2,",
    "C,Car,2,-3",
    "C,Car,2,3.005",
  )
  expect parse_rows(row) fails csv.RecordError { line: 2, .. }
}

test "a code completes from its start, in either case" {
  expect completed("t") == "TRUCK"
  expect completed("CarT") == "CARTR"
  expect completed("ca") == "CAR CARTR"
  expect completed("ruck") == ""
  expect completed("trucks") == ""
}

test "a whole code wins over a longer one" { expect completed("car") == "CAR" }
