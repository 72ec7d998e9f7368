import ./samples { cite, numbering_of, runs_of }

// Lists a citation's verses with their positions.
fn translate(map: Str, citation: Str) -> Text? {
  numbering = numbering_of(map)
  verses = try numbering.cited(cite(citation))
  verses
    .map(verse => "{verse.at.chapter}:{verse.at.verse}={verse.positions.map(p => "{p}") else "?"}")
    .join(" ")
}

test "verses may pair up with positions, join them, divide one or have none" {
  map = "1:1-2=1-2 1:3=3-5 1:4-5=6 1:6-7"
  expect translate(map, "1") == "1:1=1 1:2=2 1:3=3-5 1:4=6 1:5=6 1:6=? 1:7=?"
}

test "a citation follows the edition's own chapters and order" {
  map = "1:1-2=7-8 2:0-1=1-2 3:1=5"
  expect translate(map, "1:2-2:0") == "1:2=8 2:0=1"
  expect translate(map, "2-3") == "2:0=1 2:1=2 3:1=5"
}

test "a citation with an end outside the map isn't cut down to fit" {
  citation = each("1", "1-2", "3-4", "9", "2:0-2", "2:1-4", "2:4-3:1", "3:1-4:1")
  expect translate("2:1-3=1-3 3:1-2=4-5", citation) is none
}

test "a run can't cross chapters, or have counts that don't match" {
  expect json.try_decode<Run>(`{"verses":"1:1-3","positions":"4-6"}`) is not none
  expect json.try_decode<Run>(`{"verses":"1:1-3","positions":"4-7"}`) is none
  expect json.try_decode<Run>(`{"verses":"1:1-2:3","positions":"4-6"}`) is none
}

test "a map can't skip or repeat a verse or a chapter" {
  expect find_gap(runs_of("2:1-3 2:4 3:0 3:1-9 4:1")) is none
  expect find_gap(runs_of("1:2-3")) == 0
  expect find_gap(runs_of(each("1:1-3 1:5", "1:1-3 1:3-4", "1:1 2:2", "1:1 3:1", "2:1 1:1"))) == 1
}
