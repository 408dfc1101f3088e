// Entering a tolerance, and what it forgives.
import server/scenarios { Reply }
import ../main { with_server }
import ../parts { Item, Price }
import ../samples { assembled, undeclared }
import ./helpers {
  clerk, crash_and_restart, expect_quote, fan, fan_part, forty_percent, india_84, motor,
  set_up_india, specialist, submit, tolerating, typed,
}

with scenarios

fn replace_rule(body: Str) { expect specialist().put(india_84, body).status() == 200 }

fn blockers_in(ruling: Reply) -> List<Text> {
  count = ruling.int_at("verdicts.0.blockers.size")
  List.filled_by(count, at => ruling.text_at("verdicts.0.blockers.{at}.id"))
}

// Each assembly that has the field, and its value.
fn tolerated_in(ruling: Reply) -> List<Text> {
  var found = List<Text>()
  for at in 0..ruling.int_at("verdicts.0.assemblies.size") {
    path = "verdicts.0.assemblies.{at}"
    if not ruling.json_at(path).contains(`"tolerated"`) { continue }
    found.push(ruling.text_at("{path}.id") + " " + ruling.json_at("{path}.tolerated"))
  }

  found
}

test "a tolerance is a percentage with two places, and needs a change of code" {
  with_server(() => {
    set_up_india(tolerating("10"))
    for body in [
      tolerating("-1"),
      tolerating("100.01"),
      tolerating("10.001"),
      `{"min_local_share":40,"tolerance":10,"rate":0}`,
      `{"min_local_share":40,"tolerance":0,"rate":0}`,
    ] {
      refused = specialist().put(india_84, body)
      expect refused.status() == 400 and refused.text_at("error") == "bad_request"
    }

    for has_crashed in [false, true] {
      if has_crashed { crash_and_restart() }
      expect clerk().get("/agreements/india/rules").json_at("items")
        == `[{"code":"84","code_change":"heading","tolerance":10.00,"needs":"both","rate":0.00}]`
    }

    for percent in ["100", "0"] {
      expect specialist().put(india_84, tolerating(percent)).json_at("tolerance") == "{percent}.00"
    }

    expect specialist().put(india_84, tolerating("null")).body
      == `{"code_change":"heading","needs":"both","rate":0.00}`
  })
}

test "a part that doesn't change code is forgiven up to the tolerance, and no further" {
  with_server(() => {
    set_up_india(tolerating("10"))
    forgiven = submit(fan(30, [motor(60), fan_part("blades", 10)]))
    expect_quote(forgiven, "qualifies", "0.00")
    expect forgiven.json_at("verdicts.0.assemblies.0.meets_code_change") == "true"
    expect forgiven.json_at("verdicts.0.assemblies.0.local_share") == "30.00"
    expect forgiven.json_at("verdicts.0.assemblies.0.rule.tolerance") == "10.00"
    expect tolerated_in(forgiven) == ["fan 10.00"]

    over = submit(fan(30, [motor(59.99), fan_part("blades", 10.01)]))
    expect_quote(over, "not_originating", "20.00")
    expect blockers_in(over) == ["fan", "blades"] and tolerated_in(over).is_empty()

    replace_rule(tolerating("0"))
    expect_quote(submit(fan(30, [motor(60), fan_part("blades", 10)])), "not_originating", "20.00")
  })
}

test "foreign parts count together against a tolerance, and over it they're all blamed" {
  with_server(() => {
    set_up_india(tolerating("10"))
    over = submit(fan(30, [motor(58), fan_part("blades", 6), fan_part("guard", 6)]))
    expect_quote(over, "not_originating", "20.00")
    expect blockers_in(over) == ["fan", "blades", "guard"]

    local_guard = fan_part("guard", 6, typed("AE"))
    forgiven = submit(fan(30, [motor(58), fan_part("blades", 6), local_guard]))
    expect_quote(forgiven, "qualifies", "0.00")
    expect tolerated_in(forgiven) == ["fan 6.00"]

    outright = submit(fan(30, [motor(58), fan_part("blades", 6, typed("AE")), local_guard]))
    expect_quote(outright, "qualifies", "0.00")
    expect tolerated_in(outright).is_empty()
  })
}

test "a tolerated part is still foreign for the share, and is blamed for that alone" {
  with_server(() => {
    set_up_india()
    both = `{"min_local_share":40,"code_change":"heading","tolerance":10,"needs":"both","rate":0}`
    replace_rule(both)
    short = submit(fan(30, [motor(60), fan_part("blades", 10)]))
    expect_quote(short, "not_originating", "20.00")
    expect short.json_at("verdicts.0.assemblies.0.meets_code_change") == "true"
    expect short.json_at("verdicts.0.assemblies.0.shortfall") == "10.00"
    expect tolerated_in(short) == ["fan 10.00"]
    expect blockers_in(short) == ["fan", "motor", "blades"]
    for at in [1, 2] {
      expect short.json_at("verdicts.0.blockers.{at}.prevents") == `["local_share"]`
    }

    replace_rule(both.replace("both", "either"))
    expect_quote(submit(fan(30, [motor(60), fan_part("blades", 10)])), "qualifies", "0.00")
  })
}

fn impeller(sheet: Price, hub: Price) -> Item {
  assembled("impeller", "841490", 8, [undeclared("sheet", "760612", sheet), fan_part("hub", hub)])
}

test "a subassembly's tolerance is of its own price, and a foreign one counts whole" {
  with_server(() => {
    set_up_india(tolerating("10"))
    inner = submit(fan(30, [motor(50), impeller(10, 2)]))
    expect_quote(inner, "qualifies", "0.00")
    expect tolerated_in(inner) == ["impeller 2.00"]

    over = submit(fan(30, [motor(50), impeller(9, 3)]))
    expect_quote(over, "not_originating", "20.00")
    expect blockers_in(over) == ["fan", "impeller", "hub"]

    outer = submit(fan(30, [motor(150), impeller(9, 3)]))
    expect_quote(outer, "qualifies", "0.00")
    expect tolerated_in(outer) == ["fan 20.00"]
    expect outer.json_at("verdicts.0.assemblies.1.origin") == "null"
  })
}

test "a ruling keeps what it tolerated, even if the share alone would do and the rule then changes" {
  with_server(() => {
    set_up_india()
    replace_rule(
      `{"min_local_share":30,"code_change":"heading","tolerance":10,"needs":"either","rate":0}`
    )
    ruling = submit(fan(30, [motor(60), fan_part("blades", 10)]))
    expect tolerated_in(ruling) == ["fan 10.00"]

    replace_rule(forty_percent)
    crash_and_restart()
    expect clerk().get("/rulings/{ruling.text_at("id")}").body == ruling.body
  })
}
