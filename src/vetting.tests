import ./samples { assembled, repacked, undeclared }

fn refitted(id: parts.ItemId, part: Item) -> Item { assembled(id, "841451", 40, [part]) }

test "the first item at fault is named, taking an item before its parts" {
  fan = undeclared("fan", "841451", 60)
  twice = refitted("outer", refitted("inner", fan))
  kit = repacked("kit", "841510", 0, [
    assembled("cooler", "841510", 1, [fan, repacked("box", "481910", 0, [twice])]),
    refitted("spare", fan),
  ])

  expect check_items(kit) fails InvalidList {
    flaw: :only_repacking,
    path: "product.parts[0].parts[1].parts[0]",
  }
}

test "the first short code is named, with a longer one that an agreement or a rate has" {
  var state = State {}
  for (id, code) in [("gulf", "85011010"), ("india", "84145190")] {
    state.agreements.put(id, trade.Agreement { name: id, destinations: ["SA", "IN"] })
    state.origin_rules.put((id, code), samples.forty_percent)
  }

  motor = assembled("motor", "850110", 1, [undeclared("wire", "740811", 1)])
  kit = repacked("kit", "841510", 0, [
    undeclared("spare", "841451", 1),
    repacked("box", "841451", 0, [assembled("fan", "841451", 1, [motor])]),
    motor,
  ])

  expect find_short_code(state, "IN", motor) == ShortCode { path: "product", longer: "85011010" }
  expect find_short_code(state, "IN", kit)
    == ShortCode { path: "product.parts[1].parts[0]", longer: "84145190" }

  state.tariffs.put(("IN", "8415101"), 35)
  expect find_short_code(state, "IN", kit) == ShortCode { path: "product", longer: "8415101" }
  expect find_short_code(state, "KR", kit) is none
}

test "a blank supplier is found inside a box, and comes before repacking" {
  var fan = samples.declared("fan", "841451", 60, "CN")
  if edit fan is :bought(part) and edit part.declaration is some(declared) {
    declared.supplier = " "
  }

  expect check_items(refitted("outer", repacked("box", "481910", 0, [fan]))) fails InvalidList {
    flaw: :blank_name,
    path: "product.parts[0].parts[0].declaration.supplier",
  }
}
