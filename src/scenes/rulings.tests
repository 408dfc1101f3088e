// Giving a ruling, and reading it back.
import tasks
import server/scenarios { wait }
import ../main { with_server }
import ./helpers {
  clerk, crash_and_restart, fan_with_typed_blades, set_up_india_and_gulf, specialist, submit, typed,
}

with scenarios

test "a ruling has a verdict under each agreement, and the lowest duty that was earned" {
  with_server(() => {
    set_up_india_and_gulf()
    ruling = submit(fan_with_typed_blades())
    expect ruling.status() == 201 and ruling.text_at("submitted_by") == "carl"
    expect ruling.json_at("standard_duty") == `{"rate":20.00,"amount":20.00}`
    expect ruling.json_at("duty") == `{"rate":0.00,"amount":0.00}`
    expect ruling.text_at("agreement") == "india" and ruling.int_at("verdicts.size") == 2
    expect ruling.text_at("verdicts.1.origin") == "AE"
    expect ruling.text_at("verdicts.0.outcome") == "not_originating"
    expect ruling.json_at("verdicts.0.assemblies.0.shortfall") == "25.00"
    expect ruling.json_at("verdicts.0.blockers.2")
      == `{"id":"blades","reason":"declared_elsewhere","assembly":"fan","prevents":["local_share"]}`

    expect submit(fan_with_typed_blades(typed("AE"))).text_at("agreement") == "india"
    failed = submit(fan_with_typed_blades(typed("CN")))
    expect failed.json_at("agreement") == "null" and failed.json_at("duty.amount") == "20.00"

    listed = specialist().get("/rulings")
    expect listed.int_at("items.size") == 3 and listed.text_at("items.0.id") == failed.text_at("id")
  })
}

// The proofs stop at the JSON, so this covers it.
test "a ruling is sent with every field in its place" {
  with_server(() => {
    set_up_india_and_gulf()
    expect specialist().delete("/agreements/india").status() == 204
    ruling = submit(fan_with_typed_blades())
    expect ruling.text_at("judged_on") == "2027-03-01" and ruling.text_at("destination") == "IN"
    expect ruling.text_at("product_id") == "fan" and ruling.text_at("product_code") == "841451"
    expect ruling.json_at("customs_value") == "100.00"
    expect ruling.json_at("verdicts")
      == `[{"agreement":"gulf","outcome":"not_originating","origin":null,`
        + `"duty":{"rate":20.00,"amount":20.00},"missed_duty":{"rate":5.00,"amount":5.00},`
        + `"blockers":[{"id":"fan","reason":"rule_not_met","assembly":null,"prevents":["origin"]},`
        + `{"id":"motor","reason":"no_declaration","assembly":"fan","prevents":["local_share"]},`
        + `{"id":"blades","reason":"declared_elsewhere","assembly":"fan","prevents":["local_share"]}],`
        + `"assemblies":[{"id":"fan","origin":null,"rule_code":"84",`
        + `"rule":{"min_local_share":40.00,"needs":"both","rate":5.00},"value":100.00,`
        + `"local_value":15.00,"local_share":15.00,"meets_share":false,"shortfall":25.00,`
        + `"meets_code_change":null}]}]`
  })
}

test "a ruling stays as it was given, through new rules and a crash" {
  with_server(() => {
    set_up_india_and_gulf()
    ruling = submit(fan_with_typed_blades())
    expect specialist().delete("/agreements/india").status() == 204
    crash_and_restart()
    expect clerk().get("/rulings/{ruling.text_at("id")}").body == ruling.body
    expect submit(fan_with_typed_blades()).json_at("agreement") == "null"
    expect clerk().get("/rulings/unknown").status() == 404
    expect clerk().get("/rulings/{"x".repeat(4_000)}").status() == 404
    expect clerk().get("/rulings/{"x".repeat(9_000)}").status() == 414
  })
}

test "a declaration runs out at midnight in Dubai" {
  with_server(() => {
    set_up_india_and_gulf()
    product = fan_with_typed_blades(typed("IN", last_day: 0))
    wait(10h + 58m)  // A scene starts just after 13:00 on that day.
    expect submit(product).text_at("agreement") == "india"
    wait(2m)
    late = submit(product)
    expect late.text_at("judged_on") == "2027-03-02" and late.json_at("agreement") == "null"
    expect late.text_at("verdicts.1.blockers.2.reason") == "declaration_expired"
  })
}

test "a ruling that races with a deletion sees an agreement with its rules, or not at all" {
  with_server(() => {
    set_up_india_and_gulf()
    replies = simulate(only: [], () => tasks.map_index(3, number => {
      if number == 1 {
        specialist().delete("/agreements/india")
      } else {
        submit(fan_with_typed_blades(), key: "key-{number}")
      }
    }))

    expect replies[1].status() == 204
    for ruling in [replies[0], replies[2]] {
      expected = if ruling.int_at("verdicts.size") == 2 { `"india"` } else { "null" }
      expect ruling.json_at("agreement") == expected
    }

    expect clerk().get("/rulings").int_at("items.size") == 2
  })
}
