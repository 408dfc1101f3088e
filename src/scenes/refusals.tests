// Each reason to refuse a list, apart from its names and countries.
import tasks
import server/scenarios
import ../main { with_server }
import ../parts { Item, Price, WorkCost }
import ../samples { assembled, repacked, undeclared }
import ./helpers {
  bought_fan, clerk, expect_quote, expect_refusal, expect_too_short, fan, fan_part,
  fan_with_typed_blades, ids_at, motor, ninety_percent, set_up_india, set_up_india_and_gulf,
  specialist, submit, typed,
}

with scenarios

test "a list that can't be ruled on is refused with the reason, and isn't saved" {
  with_server(() => {
    unpriced = submit(fan_with_typed_blades(typed("AE")))
    expect unpriced.status() == 422 and unpriced.text_at("error") == "no_tariff"

    set_up_india_and_gulf()
    repeated = submit(fan(15, [motor(60), fan_part("motor", 25, typed("AE"))]))
    expect repeated.status() == 400 and repeated.text_at("error") == "repeated_id"
    expect repeated.text_at("field") == "product.parts[1]"

    var item = bought_fan(1)
    for level in 2..=21 { item = repacked("box {level}", "841451", 0, [item]) }
    expect submit(item).text_at("error") == "too_many_levels"
    screws = List.filled_by(1_000, number => undeclared("screw {number}", "731815", 1))
    crowded = submit(fan(0, screws))
    expect crowded.status() == 400 and crowded.text_at("error") == "too_many_items"
    expect clerk().get("/rulings").int_at("items.size") == 0
  })
}

test "a list that's nested absurdly deep is refused" {
  with_server(() => {
    box = `{"kind":"repacked","id":"box","code":"841451","work_cost":0,"parts":[`
    part = `{"kind":"bought","id":"fan","code":"841451","cost":1}`
    for depth in [120, 10_000] {
      product = box.repeat(depth) + part + "]}".repeat(depth)
      expect clerk().post("/rulings", `{"destination":"IN","product":` + product + "}").status()
        == 400
    }
  })
}

test "repacking that's entered as assembly is refused" {
  with_server(() => {
    set_up_india()
    bought = bought_fan(60)
    box = repacked("box", "481910", 0, [bought])
    for part in [
      bought,
      undeclared("bought fan", "84145190", 60),
      box,
      repacked("crate", "441510", 0, [box]),
      fan(1, [motor(59)], id: "inner fan"),
    ] {
      refused = submit(fan(40, [part]))
      expect_refusal(refused, 400, "only_repacking", "product")
      expect refused.text_at("message").contains("enter it as repacked")
      expect refused.text_at("message").contains("add the work to the assembly inside it")
    }

    cooler = assembled("cooler", "841510", 1, [undeclared("coil", "741110", 1), fan(40, [bought])])
    expect_refusal(submit(cooler), 400, "only_repacking", "product.parts[1]")
    expect clerk().get("/rulings").int_at("items.size") == 0
    expect_quote(submit(repacked("fan", "841451", 40, [bought])), "not_originating", "20.00")
  })
}

test "an assembly of two parts, or of one in another subheading, is ruled on" {
  with_server(() => {
    set_up_india()
    halves: List<Item> = [fan_part("hub", 30), fan_part("vanes", 30)]
    for product in [
      assembled("impeller", "841490", 40, halves),
      assembled("impeller", "841490", 40, [repacked("box", "841490", 0, halves)]),
      fan(40, [undeclared("blower", "841459", 60)]),
      fan(40, [repacked("box", "841451", 0, [motor(60)])]),
    ] {
      expect_quote(submit(product), "qualifies", "0.00")
    }
  })
}

fn nested_fans(outer_work: WorkCost) -> Item {
  inner = fan(4, [motor(6)], id: "inner")
  middle = fan(0, [inner, fan_part("blades", 15)], id: "middle")
  fan(outer_work, [middle, fan_part("guard", 37.50)])
}

test "a fan can't earn origin through assemblies that have no work" {
  with_server(() => {
    set_up_india()
    refused = submit(nested_fans(0))
    expect_refusal(refused, 400, "no_work", "product")
    expect refused.text_at("message").contains("enter its work")
    expect refused.text_at("message").contains("move its parts into the assembly above")
    expect_refusal(submit(nested_fans(1)), 400, "no_work", "product.parts[0]")

    carton = assembled("carton", "481910", 0, [bought_fan(100)])
    expect_refusal(submit(fan(0, [carton])), 400, "no_work", "product")
    expect ids_at("/rulings").is_empty()

    flat = submit(fan(4, [motor(6), fan_part("blades", 15), fan_part("guard", 37.50)]))

    expect_quote(flat, "not_originating", "12.50")
    expect flat.json_at("verdicts.0.assemblies.0.local_share") == "6.40"
  })
}

fn fan_with_boxed_impeller(work: WorkCost, sheet: Price) -> Item {
  pressed = assembled("impeller", "841490", work, [undeclared("sheet", "760612", sheet)])
  box = repacked("box", "481910", 0, [pressed])
  fan(40, [motor(30), box])
}

test "an assembly in a box needs work too, though a fils will do and the box needs none" {
  with_server(() => {
    set_up_india()
    idle = fan_with_boxed_impeller(0, 30)
    expect_refusal(submit(idle), 400, "no_work", "product.parts[1].parts[0]")

    ruling = submit(fan_with_boxed_impeller(0.01, 29.99))
    expect_quote(ruling, "qualifies", "0.00")
    expect ruling.json_at("verdicts.0.assemblies.0.local_share") == "40.00"
  })
}

test "an assembly with no work is refused after any other 400, and before any 422" {
  with_server(() => {
    set_up_india()
    idle = fan_with_boxed_impeller(0, 30)
    expect_refusal(submit(idle, to: "KR"), 400, "no_work", "product.parts[1].parts[0]")
    expect specialist().put("/tariffs/IN/84145190", `{"rate":35}`).status() == 201
    expect_refusal(submit(idle), 400, "no_work", "product.parts[1].parts[0]")

    refitted = fan(0, [bought_fan(100)])
    expect_refusal(submit(refitted), 400, "only_repacking", "product")
    cooler = assembled("cooler", "841510", 0, [refitted])
    expect_refusal(submit(cooler), 400, "only_repacking", "product.parts[0]")
    nameless = fan(0, [motor(90, typed("AE", " "))])
    expect_refusal(submit(nameless), 400, "bad_request", "product.parts[0].declaration.supplier")
  })
}

test "a product's or an assembly's code can't stop short of a rule" {
  with_server(() => {
    set_up_india()
    expect specialist().put("/agreements/india/rules/84145190", ninety_percent).status() == 201
    bought = bought_fan(100)
    for product in [fan(40, [motor(60)]), bought, repacked("box", "8414519", 0, [bought])] {
      expect_too_short(submit(product), "product", "84145190")
    }

    cooler = assembled("cooler", "841510", 100, [fan(40, [motor(60)])])
    expect_too_short(submit(cooler), "product.parts[0]", "84145190")
    expect clerk().get("/rulings").int_at("items.size") == 0

    expect_quote(submit(fan(40, [motor(60)], code: "84145190")), "not_originating", "20.00")
    expect_quote(submit(fan(40, [motor(60)], code: "84145110")), "qualifies", "0.00")

    // No rule is looked up for a bought part or a box.
    for part in [bought, repacked("box", "841451", 0, [bought])] {
      ruling = submit(assembled("cooler", "841510", 100, [part]))
      expect_quote(ruling, "qualifies", "0.00")
      expect ruling.json_at("verdicts.0.assemblies.0.local_share") == "50.00"
    }
  })
}

test "no code is too short for an agreement that doesn't cover the destination" {
  with_server(() => {
    set_up_india()
    korea = `{"name":"Korea","destinations":["KR"]}`
    expect specialist().put("/agreements/korea", korea).status() == 201
    expect specialist().put("/agreements/korea/rules/84145190", ninety_percent).status() == 201
    ruling = submit(fan(40, [motor(60)]))
    expect_quote(ruling, "qualifies", "0.00")
    expect ruling.text_at("agreement") == "india"
  })
}

test "a product's code can't stop short of its destination's standard rates" {
  with_server(() => {
    set_up_india()
    for code in ["84145910", "01012100"] {
      expect specialist().put("/tariffs/KR/{code}", `{"rate":35}`).status() == 201
      expect_too_short(submit(undeclared("goods", code[..6], 100), to: "KR"), "product", code)
      expect submit(undeclared("goods", code, 100), to: "KR").json_at("duty.amount") == "35.00"
    }

    unpriced = submit(undeclared("fan", "84145990", 100), to: "KR")
    expect unpriced.status() == 422 and unpriced.text_at("error") == "no_tariff"

    // Neither a part's code nor another country's rates matter.
    expect submit(
      assembled("unit", "84145910", 1, [fan(40, [motor(60)], code: "010121")]),
      to: "KR",
    ).status() == 201
    expect submit(undeclared("fan", "841459", 100)).status() == 201
  })
}

test "no ruling on a short code is saved after a longer rule, even if they race" {
  with_server(() => {
    set_up_india()
    outcomes = simulate(only: [], () => tasks.map_index(3, number => {
      if number != 1 { return submit(fan(40, [motor(60)])) }
      expect specialist().put("/agreements/india/rules/84145190", ninety_percent).status() == 201
      clerk().get("/rulings")
    }))

    expect clerk().get("/rulings").body == outcomes[1].body
    for reply in [outcomes[0], outcomes[2]] {
      if reply.status() != 201 { expect_too_short(reply, "product", "84145190") }
    }
  })
}
