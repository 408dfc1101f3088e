import ./samples {
  assembled, declared, forty_percent, india, new_heading, repacked, tolerant, undeclared,
}

fn is_local(item: Item, terms: Terms) -> Bool {
  judge(item, terms).all(material => material.is_local)
}

fn fan(work_cost: parts.WorkCost, items: List<Item>) -> Item {
  assembled("fan", "841451", work_cost, items)
}

test "a part is local only if it's declared to be from home or a partner" {
  expect is_local(declared("motor", "850110", 1, each("AE", "IN")), india([]))
  expect not is_local(declared("motor", "850110", 1, "CN"), india([]))
  expect not is_local(undeclared("motor", "850110", 1), india([]))
}

test "a declaration is current from its first day through its last" {
  (day, expected) =
    each(("2026-12-31", false), ("2027-01-01", true), ("2027-12-31", true), ("2028-01-01", false))
  terms = Terms { ..india([]), today: Date.read(day) else panic("that's a date") }
  expect is_local(declared("motor", "850110", 1, "AE"), terms) == expected
}

test "a share that's one fils short fails, at any size" {
  terms = india([("84", forty_percent)])
  expect is_local(fan(40, [undeclared("motor", "850110", 60)]), terms)
  expect not is_local(fan(39.99, [undeclared("motor", "850110", 60)]), terms)
  expect is_local(fan(600_000_000, [undeclared("motor", "850110", 900_000_000)]), terms)
  expect not is_local(fan(599_999_999.99, [undeclared("motor", "850110", 900_000_000)]), terms)
}

test "only foreign parts have to change their code" {
  terms = india([("84", new_heading)])
  motor = undeclared("motor", "850110", 60)
  expect is_local(fan(0, [motor, declared("blade", "841490", 0.01, "AE")]), terms)
  expect not is_local(fan(0, [motor, undeclared("blade", "841490", 0.01)]), terms)
}

test "a rule with two tests needs both or either" {
  (needs, has_share, has_change) = (each(Needs.all), each(true, false), each(true, false))
  rule = Rule { min_local_share: 40, code_change: :heading, needs, rate: 0 }
  part = undeclared("part", if has_change { "850110" } else { "841490" }, 60)
  expected = if needs is :both { has_share and has_change } else { has_share or has_change }
  expect is_local(fan(if has_share { 40 } else { 1 }, [part]), india([("84", rule)])) == expected
}

test "the longest rule governs, whether it's harder or easier, and no rule means foreign" {
  item = fan(1, [undeclared("motor", "850110", 60)])
  expect not is_local(item, india([("84", new_heading), ("8414", forty_percent)]))
  expect is_local(item, india([("84", forty_percent), ("8414", new_heading)]))
  expect not is_local(fan(1, [declared("motor", "850110", 60, "AE")]), india([("85", new_heading)]))
}

test "a subassembly is judged by its own rule, and then counts as a whole" {
  terms = india([("84", Rule { min_local_share: 100, rate: 0 }), ("85", forty_percent)])
  wire = undeclared("wire", "740811", 60)
  expect is_local(fan(0, [assembled("motor", "850110", 40, [wire])]), terms)

  easy = india([("84", Rule { min_local_share: 1, rate: 0 }), ("85", forty_percent)])
  expect not is_local(fan(0, [assembled("motor", "850110", 39, [wire])]), easy)
}

test "repacking gives no origin, no new code and no local value" {
  blade = undeclared("blade", "841490", 60)
  terms = india([("8", each(forty_percent, new_heading))])
  kit = repacked("kit", "820600", 1_000, [blade])
  expect not is_local(kit, terms)
  expect not is_local(fan(1, [kit]), terms)
}

test "repacking takes no origin away" {
  kit = repacked("kit", "841490", 1_000, [
    undeclared("motor", "850110", 60),
    declared("blade", "841490", 40, "AE"),
  ])
  expect is_local(fan(0, [kit]), india([("84", each(forty_percent, new_heading))]))
}

fn fan_with_blades(motor: parts.Price, blades: parts.Price) -> Item {
  fan(0, [undeclared("motor", "850110", motor), undeclared("blades", "841490", blades)])
}

test "a part that's one fils over the tolerance fails, at any size" {
  terms = india([("84", tolerant(10))])
  expect is_local(fan_with_blades(90, 10), terms)
  expect not is_local(fan_with_blades(90, 10.01), terms)
  expect is_local(fan_with_blades(900_000_000, 100_000_000), terms)
  expect not is_local(fan_with_blades(899_999_999.99, 100_000_000), terms)
}

test "a tolerance of 0 forgives nothing, and one of 100 forgives everything" {
  expect not is_local(fan_with_blades(1_000_000_000, 0.01), india([("84", tolerant(0))]))
  expect is_local(fan_with_blades(9_999, 0.05), india([("84", tolerant(0.01))]))
  expect is_local(fan(0, [undeclared("blades", "841490", 1)]), india([("84", tolerant(100))]))
}

test "only the governing rule's tolerance counts" {
  expect not is_local(fan_with_blades(90, 10), india([("84", tolerant(10)), ("8414", new_heading)]))
}

test "repacking can't tip a tolerance either way, at any level" {
  (cost, expected) = each((Money(10), true), (Money.units(1_001), false))
  terms = india([("84", tolerant(10))])
  (motor, blades) = (undeclared("motor", "850110", 90), undeclared("blades", "841490", cost))
  boxed_wire = repacked("box", "481910", 1_000, [undeclared("wire", "740811", 90)])
  for product in [
    fan(0, [motor, blades]),
    fan(0, [repacked("box", "481910", 1_000, [motor]), blades]),
    fan(0, [motor, repacked("box", "481910", 1_000, [blades])]),
    fan(0, [assembled("motor", "850110", 0, [boxed_wire]), blades]),
    repacked("box", "841451", 1_000, [fan(0, [motor, blades])]),
  ] {
    expect is_local(product, terms) == expected
  }
}
