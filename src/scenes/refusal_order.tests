// Which of several faults a request is refused for, and whether its key is looked up first.
import server/scenarios { Reply }
import ../main { with_server }
import ../parts { Item }
import ../samples { assembled, repacked }
import ./helpers {
  bought_fan, declaration, expect_quote, expect_refusal, expect_told_to_use_gb, fan, fan_part,
  fan_with_typed_blades, ids_at, motor, send_declaration, set_up_india, source, specialist,
  stand_in, submit, submit_named, typed,
}

with scenarios

// A list has these faults, in the order that they're refused.
table Fault      | status: Int | code: Str        | field: Str {
  blank_source   | 400         | "bad_request"    | "product.parts[4].source.part_number"
  repeated_id    | 400         | "repeated_id"    | "product.parts[3]"
  sent_to_uk     | 400         | "bad_request"    | "destination"
  blank_supplier | 400         | "bad_request"    | "product.parts[2].declaration.supplier"
  declared_as_uk | 400         | "bad_request"    | "product.parts[1].declaration.origin"
  only_repacking | 400         | "only_repacking" | "product.parts[0]"
  no_work        | 400         | "no_work"        | "product"
  code_too_short | 422         | "code_too_short" | "product"
}

fn fan_with_faults(faults: [Fault]) -> Item {
  rotor: List<Item> = [fan_part("rotor", 5)]
  a = typed(if faults.has(:declared_as_uk) { "UK" } else { "GB" }, "W")
  b = typed("AE", if faults.has(:blank_supplier) { "\u{200b}" } else { "W" })
  d = source("W", if faults.has(:blank_source) { "\u{200b}" } else { "M-1" })
  fan(if faults.has(:no_work) { 0 } else { 40 }, [
    if faults.has(:only_repacking) {
      assembled("r", "841490", 5, rotor)
    } else {
      repacked("r", "841490", 5, rotor)
    },
    motor(15, a, id: "a"),
    motor(15, b, id: "b"),
    motor(10, id: if faults.has(:repeated_id) { "a" } else { "c" }),
    motor(10, source: d, id: "d"),
  ])
}

// Every fault that comes before `first` has been mended.
fn submit_with_faults_from(first: Fault, key: Str? = none) -> Reply {
  faults = Fault.all[Int(first)..]
  submit(fan_with_faults(faults), if faults.has(:sent_to_uk) { "UK" } else { "KR" }, key)
}

test "a list with every fault is refused for each in turn, as they're mended" {
  with_server(() => {
    set_up_india()
    expect specialist().put("/tariffs/KR/84145190", `{"rate":35}`).status() == 201
    for fault in Fault.all {
      expect_refusal(submit_with_faults_from(fault), fault.status, fault.code, fault.field)
    }

    expect specialist().delete("/tariffs/KR/84145190").status() == 204
    unpriced = submit(fan_with_faults([]), to: "KR")
    expect unpriced.status() == 422 and unpriced.text_at("error") == "no_tariff"
    expect not unpriced.contains(`"field"`)
    expect ids_at("/rulings").is_empty()
  })
}

test "only a list that can't be read, or is misshapen, is refused before its key is looked up" {
  with_server(() => {
    set_up_india()
    expect specialist().put("/tariffs/KR/84145190", `{"rate":35}`).status() == 201
    mended = submit(fan_with_faults([]), key: "fan")
    expect_quote(mended, "qualifies", "0.00")
    expect mended.json_at("verdicts.0.assemblies.0.local_share") == "57.89"

    for fault in Fault.all {
      reply = submit_with_faults_from(fault, key: "fan")
      if fault is :blank_source | :repeated_id {
        expect_refusal(reply, fault.status, fault.code, fault.field)
      } else {
        expect reply.status() == 409 and reply.text_at("error") == "key_reused"
      }
    }

    product = bought_fan(100, source: source("W", stand_in))
    unreadable = submit_named(product, " ", key: "fan")
    expect_refusal(unreadable, 400, "bad_request", "product.source.part_number")
    invisible = submit_named(product, "\u{200b}", key: "fan")
    expect invisible.status() == 409 and invisible.text_at("error") == "key_reused"
  })
}

// So a retry of a list that an older release accepted gets its ruling too.
test "a key is looked up before a list is vetted" {
  with_server(() => {
    set_up_india()
    expect submit(fan_with_typed_blades(), key: "key-0").status() == 201
    repacking = fan(40, [bought_fan(60)])
    nameless = fan(10, [motor(90, typed("AE", " "))])
    for product in [repacking, nameless] {
      reused = submit(product, key: "key-0")
      expect reused.status() == 409 and reused.text_at("error") == "key_reused"
    }
  })
}

test "a blank source comes before a repeated id, and a blank typed supplier after it" {
  blank = each(" ", "\u{200b}")
  with_server(() => {
    set_up_india()
    by_source =
      submit_named(fan(10, [motor(40, source: source(stand_in)), fan_part("fan", 50)]), blank)
    expect_refusal(by_source, 400, "bad_request", "product.parts[0].source.supplier")
    declared = submit_named(fan(10, [motor(90, typed("AE", stand_in), id: "fan")]), blank)
    expect_refusal(declared, 400, "repeated_id", "product.parts[0]")
  })
}

test "a blank source comes after a destination of UK, and before a blank typed supplier" {
  with_server(() => {
    product = fan_with_faults([:blank_source, :blank_supplier])
    expect_told_to_use_gb(submit(product, to: "UK"), "destination")
    expect_refusal(submit(product), 400, "bad_request", Fault.blank_source.field)
  })
}

test "any 400 comes before a code that's too short" {
  with_server(() => {
    expect specialist().put("/tariffs/IN/84151010", `{"rate":35}`).status() == 201
    cooler = assembled("cooler", "841510", 1, [fan(40, [bought_fan(60)])])
    expect_refusal(submit(cooler), 400, "only_repacking", "product.parts[0]")
    twins = assembled("fan", "841510", 1, [fan(40, [motor(60)])])
    expect_refusal(submit(twins), 400, "repeated_id", "product.parts[0]")
  })
}

test "a declaration is refused for its supplier, a part number and then its origin, under one key" {
  with_server(() => {
    for (body, field) in [
      (declaration(-10, 30, "UK", "W ", ["M-1", "M-2 "]), "supplier"),
      (declaration(-10, 30, "UK", "W", ["M-1", "M-2 "]), "part_numbers[1]"),
      (declaration(-10, 30, "UK", "W", ["M-1", "M-2"]), "origin"),
    ] {
      expect_refusal(send_declaration(body, key: "renewal"), 400, "bad_request", field)
    }

    expect send_declaration(declaration(-10, 30, "GB", "W", ["M-1", "M-2"]), key: "renewal")
        .status()
      == 201
  })
}
