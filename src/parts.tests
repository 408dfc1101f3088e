import ./samples { assembled, repacked, undeclared }

fn screw(number: Int) -> Item { undeclared("screw {number}", "731815", 0.25) }

test "the customs value has every part and all work" {
  bag = repacked("bag", "731815", 1, [screw(1), screw(2)])
  expect assembled("fan", "841451", 10, [bag, screw(3)]).customs_value() == 11.75
}

test "an item that makes no sense can't be read" {
  part = `{"kind":"bought","id":"a","code":"731815","cost":1,"declaration":`
    + `{"supplier":"Acme","origin":"AE","valid_from":"2027-01-01","valid_until":"2027-12-31"}}`
  expect json.decode<Item>(part) == samples.declared("a", "731815", 1, "AE")

  for text in [
    part.replace(`"cost":1`, `"cost":0`),
    part.replace(`"cost":1`, `"cost":1.005`),
    part.replace(`"id":"a"`, `"id":"\u0001"`),
    part.replace("731815", "7318"),
    part.replace("2027-12-31", "2026-12-31"),
    part.replace(`"kind":"bought",`, ""),
    `{"kind":"assembled","id":"a","code":"841451","work_cost":5,"parts":[]}`,
  ] {
    expect json.try_decode<Item>(text) is none
  }
}
