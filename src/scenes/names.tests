// Which suppliers, part numbers and countries are refused, wherever they're sent.
import server/scenarios
import ../main { with_server }
import ../parts { Item, WorkCost }
import ../trade { Country }
import ./helpers {
  bought_fan, clerk, declaration, expect_quote, expect_refusal, expect_told_to_use_gb, fan,
  fan_part, fan_with_sourced_motor, ids_at, india_with_britain, motor, register, request_for,
  send_declaration, set_up_india, source, specialist, stand_in, submit, submit_named, typed,
}

with scenarios

test "a blank supplier is refused as an empty one is, and any other is kept as it was sent" {
  with_server(() => {
    set_up_india()
    product = fan(10, [motor(90, typed("AE", stand_in))])
    for supplier in ["", " ", "\t", "\n", " \r\n\t ", "\u{a0}"] {
      refused = submit_named(product, supplier)
      expect_refusal(refused, 400, "bad_request", "product.parts[0].declaration.supplier")
    }

    expect clerk().get("/rulings").int_at("items.size") == 0
    for supplier in [" Gulf Motors ", "\tمحركات\n", "-"] {
      ruling = submit_named(product, supplier)
      expect_quote(ruling, "qualifies", "0.00")
      expect ruling.text_at("product.parts.0.declaration.supplier") == supplier
    }
  })
}

test "a source can't be blank, or beside a declaration" {
  with_server(() => {
    set_up_india()

    // An Item can't have both.
    both = request_for(fan(10, [motor(90, typed("AE"))]))
      .replace(`"declaration"`, `"source":{"supplier":"W","part_number":"M-1"},"declaration"`)
    expect_refusal(clerk().post("/rulings", both), 400, "bad_request", "product.parts[0]")
    for (field, sent) in [("supplier", source(stand_in)), ("part_number", source("W", stand_in))] {
      for blank in ["", " ", "\u{a0}"] {
        refused = submit_named(fan_with_sourced_motor(sent), blank)
        expect_refusal(refused, 400, "bad_request", "product.parts[0].source.{field}")
      }
    }

    expect ids_at("/rulings").is_empty()
  })
}

test "invisible characters don't name a supplier or a part in a list" {
  with_server(() => {
    set_up_india()
    for blank in ["\u{200b}", "\u{0}", "\u{3164}", " \u{200f}", "\u{7f}"] {
      declared = submit_named(bought_fan(100, typed("AE", stand_in)), blank)
      expect_refusal(declared, 400, "bad_request", "product.declaration.supplier")
      by_supplier = submit_named(bought_fan(100, source: source(stand_in)), blank)
      expect_refusal(by_supplier, 400, "bad_request", "product.source.supplier")
      by_number = submit_named(bought_fan(100, source: source("W", stand_in)), blank)
      expect_refusal(by_number, 400, "bad_request", "product.source.part_number")
    }

    expect ids_at("/rulings").is_empty()
    expect_quote(submit(bought_fan(100, typed("AE", " W "))), "qualifies", "0.00")

    // A source may be padded, and then it matches no declaration that isn't.
    _ = register(declaration(supplier: "W"))
    expect_quote(submit(bought_fan(100, source: source("W "))), "not_originating", "20.00")
    expect_quote(
      submit(bought_fan(100, source: source("W", "\u{200b}M-1"))),
      "not_originating",
      "20.00",
    )
  })
}

test "a registered name can't begin or end with an invisible character, but may have one inside" {
  with_server(() => {
    _ = register(declaration(supplier: "W"))
    for name in ["\u{feff}", "W ", "\u{200f}W", " M-1", "M-1\u{ad}", "W\u{7f}"] {
      by_supplier = send_declaration(declaration(-10, 30, "CN", name))
      expect_refusal(by_supplier, 400, "bad_request", "supplier")
      by_number =
        send_declaration(declaration(origin: "CN", supplier: "W", part_numbers: ["M-1", name]))
      expect_refusal(by_number, 400, "bad_request", "part_numbers[1]")
    }

    expect ids_at("/declarations").size == 1
    for name in ["Gulf Motors", "مصنع الخليج", "A\u{200c}B"] {
      given = send_declaration(declaration(-10, 30, "AE", name, [name]))
      expect given.status() == 201
      expect given.text_at("supplier") == name and given.text_at("part_numbers.0") == name
    }
  })
}

fn parts_with_motor_from(origin: Country) -> List<Item> {
  [fan_part("blades", 50), motor(40, typed(origin))]
}

test "a list can't have UK as a country, though any other two capitals will do" {
  with_server(() => {
    set_up_india()
    expect specialist().put("/agreements/india", india_with_britain).status() == 200
    for work in [WorkCost(10), 0] {
      as_uk = submit(fan(work, parts_with_motor_from("UK")))
      expect_told_to_use_gb(as_uk, "product.parts[1].declaration.origin")
      expect_told_to_use_gb(submit(fan(work, parts_with_motor_from("GB")), to: "UK"), "destination")
    }

    expect ids_at("/rulings").is_empty()
    expect_quote(submit(fan(10, parts_with_motor_from("GB"))), "qualifies", "0.00")
    expect_quote(submit(fan(10, parts_with_motor_from("UA"))), "not_originating", "20.00")
  })
}

test "a declaration, an agreement or a rate can't have UK as a country" {
  with_server(() => {
    sara = specialist()
    _ = register(declaration(origin: "GB"))
    expect_told_to_use_gb(send_declaration(declaration(origin: "UK")), "origin")
    partner = india_with_britain.replace("GB", "UK")
    expect_told_to_use_gb(sara.put("/agreements/india", partner), "cumulates_with[0]")
    market = india_with_britain.replace(`"IN"`, `"IN","UK"`)
    expect_told_to_use_gb(sara.put("/agreements/india", market), "destinations[1]")
    expect_told_to_use_gb(sara.put("/tariffs/UK/84", `{"rate":20}`), "country")

    expect ids_at("/declarations").size == 1 and ids_at("/agreements").is_empty()
    expect clerk().get("/tariffs/UK").int_at("items.size") == 0
    expect sara.put("/tariffs/GB/84", `{"rate":20}`).status() == 201
  })
}
