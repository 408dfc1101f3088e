// Which registered declaration a part uses, and what its ruling says of that.
import tasks
import server/scenarios { wait }
import ../main { with_server }
import ../parts { Declaration, Item }
import ../samples { assembled, repacked, sourced, undeclared }
import ./helpers {
  bought_fan, clerk, crash_and_restart, declaration, expect_clash, expect_evidence,
  expect_motor_blocks, expect_quote, expect_repeat, fan, fan_part, fan_with_sourced_motor,
  fan_with_typed_blades, ids_at, motor, register, request_for, send_declaration, set_up_india,
  set_up_india_and_gulf, source, specialist, submit, typed, withdraw,
}

with scenarios

test "a part uses the declaration that's registered for exactly its source" {
  with_server(() => {
    set_up_india()
    unregistered = submit(fan_with_sourced_motor())
    expect_motor_blocks(unregistered, "no_declaration")
    expect_evidence(unregistered, [], none)

    id = register(declaration(-10, 0, part_numbers: ["M-1", "M-2"]))
    for number in ["M-1", "M-2"] {
      product = fan_with_sourced_motor(source(part_number: number))
      ruling = submit(product)
      expect_quote(ruling, "qualifies", "0.00")
      expect ruling.json_at("verdicts.0.assemblies.0.local_share") == "50.00"
      expect request_for(product).contains(ruling.json_at("product"))
      expect_evidence(ruling, [("motor", id, "AE")], 0)
    }

    for other in [source("gulf motors"), source(part_number: "M-3"), source(part_number: "M-")] {
      expect_motor_blocks(submit(fan_with_sourced_motor(other)), "no_declaration")
    }

    wait(11h)  // It's then past midnight in Dubai.
    expect_motor_blocks(submit(fan_with_sourced_motor()), "declaration_expired")
  })
}

test "of several renewals, a part uses the one that ends last, and then the first registered" {
  with_server(() => {
    set_up_india()
    a = register(declaration())
    b = register(declaration(-5, 60))
    c = register(declaration(0, 60))
    expect_evidence(submit(fan_with_sourced_motor()), [("motor", b, "AE")], 60)

    expect_clash(send_declaration(declaration(60, 90, "CN")), "conflicts", [b, c])
    later = register(declaration(61, 90, "CN"))
    _ = register(declaration(60, 90, "CN", supplier: "Pune Plastics"))
    expect ids_at("/declarations", "supplier=Gulf%20Motors") == [later, c, b, a]

    withdraw(b)
    expect_evidence(submit(fan_with_sourced_motor()), [("motor", c, "AE")], 60)
  })
}

test "a source with no declaration to use is given the first reason that applies" {
  with_server(() => {
    set_up_india()
    withdraw(register(declaration(-30, -1)))
    expect_motor_blocks(submit(fan_with_sourced_motor()), "no_declaration")
    _ = register(declaration(1, 30))
    expect_motor_blocks(submit(fan_with_sourced_motor()), "declaration_not_yet_valid")
    _ = register(declaration(-29, -1))
    expect_motor_blocks(submit(fan_with_sourced_motor()), "declaration_expired")
    withdraw(register(declaration(-5, 5)))
    expect_motor_blocks(submit(fan_with_sourced_motor()), "declaration_withdrawn")
  })
}

test "a blocker has the same reason whether its declaration is typed or registered" {
  with_server(() => {
    set_up_india()
    _ = register(declaration(-10, -1, "AE", "W", ["M-1"]))
    _ = register(declaration(1, 30, "AE", "W", ["M-2"]))
    chinese = register(declaration(-10, 30, "CN", "W", ["M-3"]))
    withdraw(register(declaration(-10, 30, "AE", "W", ["M-4"])))

    var items: List<Item> = [
      fan_part("expired", 10, typed("AE", "W", last_day: -1)),
      fan_part("early", 10, typed("AE", "W", first_day: 1)),
      fan_part("chinese", 10, typed("CN", "W")),
    ]

    for at in 1..=5 {
      items.push(fan_part("M-{at}", 10, source: source("W", "M-{at}")))
    }

    items.push(assembled("motor", "850110", 5, [undeclared("wire", "740811", 5)]))

    ruling = submit(fan(10, items))
    expect_quote(ruling, "not_originating", "20.00")
    count = ruling.int_at("verdicts.0.blockers.size")
    expect List.filled_by(count, at => ruling.text_at("verdicts.0.blockers.{at}.reason")) == [
      "rule_not_met",
      "declaration_expired",
      "declaration_not_yet_valid",
      "declared_elsewhere",
      "declaration_expired",
      "declaration_not_yet_valid",
      "declared_elsewhere",
      "declaration_withdrawn",
      "no_declaration",
      "no_rule",
    ]

    expect_evidence(ruling, [("M-3", chinese, "CN")], none)
  })
}

test "the register doesn't affect a typed declaration" {
  with_server(() => {
    set_up_india()
    withdraw(register(declaration()))
    _ = register(declaration(origin: "CN"))
    ruling = submit(fan(10, [motor(90, typed("AE", last_day: 3))]))
    expect_quote(ruling, "qualifies", "0.00")
    expect_evidence(ruling, [], 3)
  })
}

fn fan_with_boxed_motor(for_blades: Declaration) -> Item {
  box = repacked("box", "481910", 5, [motor(40, source: source())])
  fan(10, [box, fan_part("blades", 50, for_blades)])
}

test "evidence lasts until the first declaration ends that's local under the ruling's agreement" {
  with_server(() => {
    set_up_india()
    id = register(declaration(origin: "IN"))
    used: List<(Text, Text, Text)> = [("motor", id, "IN")]
    for (blades_from, share, last_day) in [("CN", "50.00", 30), ("AE", "100.00", 3)] {
      ruling = submit(fan_with_boxed_motor(typed(blades_from, last_day: 3)))
      expect_quote(ruling, "qualifies", "0.00")
      expect ruling.json_at("verdicts.0.assemblies.0.local_share") == share
      expect_evidence(ruling, used, last_day)
    }

    alone = `{"name":"India","destinations":["IN"]}`
    expect specialist().put("/agreements/india", alone).status() == 200
    failed = submit(fan_with_boxed_motor(typed("CN", last_day: 3)))
    expect_quote(failed, "not_originating", "21.00")
    expect_evidence(failed, used, none)
    expect clerk().get("/declarations/{id}/rulings").json_at("items")
      == clerk().get("/rulings").json_at("items")
    expect ids_at("/declarations/{id}/rulings").size == 3
  })
}

test "evidence leaves out what has run out, or is only local under another agreement" {
  with_server(() => {
    set_up_india_and_gulf()
    expect specialist()
        .put("/agreements/india/rules/84", `{"min_local_share":40,"rate":6}`)
        .status()
      == 200
    id = register(declaration())
    ruling = submit(fan_with_boxed_motor(typed("IN", last_day: 3)))
    expect ruling.text_at("agreement") == "gulf"
    expect_evidence(ruling, [("motor", id, "AE")], 30)
    lapsed = fan_with_boxed_motor(typed("AE", last_day: -1))
    expect_evidence(submit(lapsed), [("motor", id, "AE")], 30)
  })
}

test "a declaration lists each ruling that used it, once, and no other" {
  with_server(() => {
    set_up_india()
    both = register(declaration(part_numbers: ["M-1", "M-2"]))
    unused = register(declaration(-10, 29))
    twin = fan(10, [
      motor(40, source: source(part_number: "M-2"), id: "right"),
      assembled("left", "850110", 1, [sourced("coil", "850300", 1), sourced("core", "850300", 1)]),
    ])

    first = submit(twin)
    expect_evidence(first, [("right", both, "AE"), ("coil", both, "AE"), ("core", both, "AE")], 30)
    expect submit(fan_with_typed_blades(typed("AE"))).status() == 201
    others =
      [fan_with_sourced_motor(), bought_fan(1, source: source())].map(product => submit(product))
    expect ids_at("/declarations/{both}/rulings")
      == [others[1].text_at("id"), others[0].text_at("id"), first.text_at("id")]
    expect ids_at("/declarations/{unused}/rulings").is_empty()
    expect clerk().get("/declarations/unknown/rulings").status() == 404
  })
}

test "a withdrawal stops new rulings using a declaration, and changes no earlier one" {
  with_server(() => {
    set_up_india()
    id = register(declaration())
    first = submit(fan_with_sourced_motor(), key: "first")
    expect_quote(first, "qualifies", "0.00")
    withdraw(id)
    for has_crashed in [false, true] {
      if has_crashed { crash_and_restart() }
      expect_motor_blocks(
        submit(fan_with_sourced_motor(), key: "again-{has_crashed}"),
        "declaration_withdrawn",
      )
      expect_repeat(submit(fan_with_sourced_motor(), key: "first"), first)
      expect clerk().get("/rulings/{first.text_at("id")}").body == first.body
      expect ids_at("/declarations/{id}/rulings") == [first.text_at("id")]
    }

    corrected = register(declaration(origin: "CN"))
    ruling = submit(fan_with_sourced_motor())
    expect_motor_blocks(ruling, "declared_elsewhere")
    expect_evidence(ruling, [("motor", corrected, "CN")], none)
    expect_repeat(submit(fan_with_sourced_motor(), key: "first"), first)
  })
}

test "no ruling that's saved after a withdrawal uses its declaration, even if they race" {
  set_time_limit(5m)
  has_fallback = each(false, true)
  with_server(() => {
    set_up_india()
    id = register(declaration(-10, 60))
    fallback = if has_fallback { some(register(declaration())) } else { none }
    outcomes = simulate(only: [], () => tasks.map_index(3, number => {
      if number != 1 { return submit(fan_with_sourced_motor()) }
      withdraw(id)
      clerk().get("/declarations/{id}/rulings")
    }))

    expect clerk().get("/declarations/{id}/rulings").body == outcomes[1].body
    for ruling in [outcomes[0], outcomes[2]] {
      expect clerk().get("/rulings/{ruling.text_at("id")}").body == ruling.body
      if ids_at("/declarations/{id}/rulings").has(ruling.text_at("id")) {
        expect_evidence(ruling, [("motor", id, "AE")], 60)
      } else if fallback is some(other) {
        expect_evidence(ruling, [("motor", other, "AE")], 30)
      } else {
        expect_motor_blocks(ruling, "declaration_withdrawn")
        expect_evidence(ruling, [], none)
      }
    }
  })
}
