import ./samples { assembled, repacked, undeclared }

// Returns the code and the field of a check's refusal, or none if it passes.
fn refusal_by(check: fn() fails error.Error) -> (Text, Text)? {
  check() catch refused { return (refused.client_code(), error.field_of(refused)) }
  none
}

fn screw(number: Int) -> Item { undeclared("screw {number}", "731815", 0.25) }

test "an id can't be used twice, even on another level" {
  fan = assembled("fan", "841451", 0, [screw(1), repacked("bag", "731815", 0, [screw(1)])])
  expect refusal_by(() => check_before_key(fan)) == ("repeated_id", "product.parts[1].parts[0]")
}

test "a list has at most 1,000 items" {
  check_before_key(assembled("fan", "841451", 0, List.filled_by(999, screw)))
  crowded = assembled("fan", "841451", 0, List.filled_by(1_000, screw))
  expect refusal_by(() => check_before_key(crowded)) == ("too_many_items", "product.parts[999]")
}

test "a list has at most 20 levels" {
  var item = screw(0)
  for level in 2..=20 { item = repacked("bag {level}", "731815", 0, [item]) }
  check_before_key(item)
  expect refusal_by(() => check_before_key(repacked("box", "731815", 0, [item])))
    == ("too_many_levels", "product" + ".parts[0]".repeat(20))
}

fn refitted(id: parts.ItemId, part: Item) -> Item { assembled(id, "841451", 40, [part]) }

test "the first item at fault is named, taking an item before its parts" {
  fan = undeclared("fan", "841451", 60)
  twice = refitted("outer", refitted("inner", fan))
  kit = repacked("kit", "841510", 0, [
    assembled("cooler", "841510", 1, [fan, repacked("box", "481910", 0, [twice])]),
    refitted("spare", fan),
  ])

  expect refusal_by(() => check_after_key("IN", kit))
    == ("only_repacking", "product.parts[0].parts[1].parts[0]")
}

fn expect_too_short(state: State, product: Item, field: Str, longer: Str) {
  expect check_codes(state, "IN", product) fails error.Error { status: 422, .. }
  check_codes(state, "IN", product) catch refused {
    expect refused.client_code() == "code_too_short" and error.field_of(refused) == field
    expect "{refused.reason}".ends_with(" {longer}")
  }
}

test "the first short code is named, with a longer one that an agreement or a rate has" {
  var state = State {}
  for (id, code) in [("gulf", "85011010"), ("india", "84145190")] {
    state.agreements.put(id, trade.Agreement { name: id, destinations: ["SA", "IN"] })
    state.origin_rules.put((id, code), samples.forty_percent)
  }

  motor = assembled("motor", "850110", 1, [undeclared("wire", "740811", 1)])
  kit = repacked("kit", "841510", 0, [
    undeclared("spare", "841451", 1),
    repacked("box", "841451", 0, [assembled("fan", "841451", 1, [motor])]),
    motor,
  ])

  expect_too_short(state, motor, "product", "85011010")
  expect_too_short(state, kit, "product.parts[1].parts[0]", "84145190")

  state.tariffs.put(("IN", "8415101"), 35)
  expect_too_short(state, kit, "product", "8415101")
  expect check_codes(state, "KR", kit) succeeds
}

test "a blank supplier is found inside a box, and comes before repacking" {
  var fan = samples.declared("fan", "841451", 60, "CN")
  if edit fan is :bought(part) and edit part.declaration is some(declared) {
    declared.supplier = " "
  }

  outer = refitted("outer", repacked("box", "481910", 0, [fan]))
  expect refusal_by(() => check_after_key("IN", outer))
    == ("bad_request", "product.parts[0].parts[0].declaration.supplier")
}
