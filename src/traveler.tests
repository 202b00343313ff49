import ./model { Draw, WaferName }

fn scrap_after(steps: Str) -> Scrap? {
  read_texts([one_die], "step,scrapped,broken\n{steps}").wafers[0].scrap
}

test "a wafer that one step lists as both scrapped and broken was broken" {
  expect scrap_after("etch,W1,W1\n") == Scrap { step: "etch", cause: :broken }
  expect read_texts([one_die], "broken,scrapped,step\nW1,W1,etch\n").wafers[0].scrap
    == Scrap { step: "etch", cause: :broken }
}

test "a wafer was lost at the first step that lists it, whatever later ones say" {
  expect scrap_after("etch,W1,\nreview,,W1\n") == Scrap { step: "etch", cause: :scrapped }
  expect scrap_after("etch,,W1\nreview,W1,\n") == Scrap { step: "etch", cause: :broken }
}

test "a step's name has at most 200 characters" {
  expect scrap_after("{"é".repeat(200)},W1,\n")?.step == "é".repeat(200)
  expect scrap_after("{"é".repeat(201)},W1,\n") fails Rejection { .. }
}

test "a malformed traveler is rejected, with its name" {
  expect reason([one_die], "step,scrapped\netch,W1\n")
    == "traveler.csv: broken: there's no column with this name, on line 2"
  expect reason([one_die], "W1 was scrapped at etch\n") == "traveler.csv: it has no steps"
}

test "without a start list, a lost wafer needs a map" {
  expect reason([one_die], "step,scrapped,broken\netch,W01,\n")
    == "traveler.csv: wafer W01 is scrapped at etch, but has no map"
}

test "a lost wafer that has no map is found, wherever it is" (draw: Draw, pick: u8) {
  var lot = draw.lot()
  unmapped = WaferName.all.first_where(name => not lot.wafers().has(name)) else return
  edit step = lot.steps[Int(pick) % lot.steps.size]
  if each(false, true) { step.broken = [unmapped] } else { step.scrapped = [unmapped] }
  expect read_model(lot) fails e and e.reason.ends_with("but has no map")
}
