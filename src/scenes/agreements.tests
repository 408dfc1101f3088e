// Entering, reading and deleting agreements, their rules, and standard rates.
import server/scenarios { anonymous }
import ../main { with_server }
import ./helpers { clerk, forty_percent, india, set_up_india, signed_in, specialist }

with scenarios

test "only a specialist can enter an agreement" {
  with_server(() => {
    expect anonymous().put("/agreements/india", india).status() == 401
    expect signed_in("mallory").put("/agreements/india", india).status() == 401
    expect clerk().put("/agreements/india", india).status() == 403
    expect specialist().put("/agreements/india", india).status() == 201
    expect specialist().put("/agreements/india", india).status() == 200
  })
}

test "an agreement needs destinations that are country codes" {
  with_server(() => {
    for destinations in [`[]`, `["in"]`, `["IND"]`] {
      body = `{"name":"India","destinations":LIST}`.replace("LIST", destinations)
      expect specialist().put("/agreements/india", body).status() == 400
    }
  })
}

test "there's room for 100 agreements, which are listed 50 at a time" {
  with_server(() => {
    set_up_india()
    sara = specialist()
    for number in 0..99 {
      expect sara.put("/agreements/a{number}", india).status() == 201
    }

    expect sara.put("/agreements/a99", india).status() == 409
    expect sara.put("/agreements/india", india).status() == 200
    expect sara.delete("/agreements/a0").status() == 204
    expect sara.put("/agreements/a99", india).status() == 201

    first = clerk().get("/agreements")
    second = clerk().get("/agreements?from={first.text_at("next")}")
    expect first.int_at("items.size") == 50 and second.int_at("items.size") == 50
    expect second.text_at("items.49.id") == "india" and second.json_at("next") == "null"
  })
}

test "only a specialist can enter a rule, and only under an agreement" {
  with_server(() => {
    path = "/agreements/india/rules/8414"
    expect specialist().put(path, forty_percent).status() == 404
    expect specialist().put("/agreements/india", india).status() == 201
    expect clerk().put(path, forty_percent).status() == 403
    expect specialist().put(path, forty_percent).status() == 201
    expect specialist().put(path, forty_percent).status() == 200
    expect specialist().put("/agreements/india/rules/84.14", forty_percent).status() == 404
  })
}

test "a rule needs a test and a rate, and its threshold is never rounded" {
  with_server(() => {
    expect specialist().put("/agreements/india", india).status() == 201
    for body in [
      `{"rate":0}`,
      `{"min_local_share":40}`,
      `{"min_local_share":40.001,"rate":0}`,
      `{"min_local_share":100.01,"rate":0}`,
      `{"min_local_share":40,"rate":-1}`,
      `{"min_local_share":40,"code_chnage":"heading","rate":0}`,
    ] {
      expect specialist().put("/agreements/india/rules/84", body).status() == 400
    }
  })
}

test "a clerk reads agreements, and their rules a page at a time" {
  with_server(() => {
    _ = specialist().put("/agreements/india", india)
    for code in ["85", "8414"] {
      _ = specialist().put("/agreements/india/rules/{code}", forty_percent)
    }

    expect clerk().get("/agreements/india").body == india
    expect clerk().get("/agreements").text_at("items.0.id") == "india"
    first = clerk().get("/agreements/india/rules?limit=1")
    expect first.json_at("items")
      == `[{"code":"8414","min_local_share":40.00,"needs":"both","rate":0.00}]`
    second = clerk().get("/agreements/india/rules?from={first.text_at("next")}")
    expect second.text_at("items.0.code") == "85" and second.json_at("next") == "null"
  })
}

test "an agreement's rules are deleted with it, and no other's are" {
  with_server(() => {
    for id in ["india", "india-2"] {
      _ = specialist().put("/agreements/{id}", india)
      _ = specialist().put("/agreements/{id}/rules/84", forty_percent)
    }

    expect clerk().delete("/agreements/india").status() == 403
    expect specialist().delete("/agreements/india").status() == 204
    expect clerk().get("/agreements/india/rules").status() == 404
    _ = specialist().put("/agreements/india", india)
    expect clerk().get("/agreements/india/rules").int_at("items.size") == 0

    expect clerk().delete("/agreements/india-2/rules/84").status() == 403
    expect specialist().delete("/agreements/india-2/rules/84").status() == 204
    expect specialist().delete("/agreements/india-2/rules/84").status() == 404
  })
}

test "specialists keep each country's standard rates" {
  with_server(() => {
    expect clerk().put("/tariffs/IN/84", `{"rate":10}`).status() == 403
    expect specialist().put("/tariffs/IN/84", `{"rate":10}`).status() == 201
    expect specialist().put("/tariffs/IN/84", `{"rate":7.5}`).status() == 200
    expect specialist().put("/tariffs/SA/84", `{"rate":5}`).status() == 201
    expect clerk().get("/tariffs/IN").json_at("items") == `[{"code":"84","rate":7.50}]`

    expect clerk().delete("/tariffs/IN/84").status() == 403
    expect specialist().delete("/tariffs/IN/84").status() == 204
    expect specialist().delete("/tariffs/IN/84").status() == 404
    expect clerk().get("/tariffs/SA").int_at("items.size") == 1
  })
}

test "every list's limit is from 1 to 200" {
  with_server(() => {
    set_up_india()
    for path in [
      "/agreements", "/agreements/india/rules", "/tariffs/IN", "/rulings", "/declarations",
    ] {
      for (limit, status) in [(0, 400), (1, 200), (200, 200), (201, 400)] {
        expect clerk().get("{path}?limit={limit}").status() == status
      }
    }
  })
}
