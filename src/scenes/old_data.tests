// What older releases stored and sent. Their files are in test/, and are never written again.
import json
import server/scenarios { Reply }
import ../main { with_old_data }
import ./helpers {
  bought_fan, clerk, declaration, expect_evidence, expect_quote, fan, fan_part, forty_percent,
  ids_at, india_84, india_with_britain, motor, register, signed_in, source, specialist, submit,
  tolerating, with_key, withdraw,
}

with scenarios

data Exchange is json.Json {
  caller: Text,
  method: Text,
  path: Text,
  key: Text,
  body: Text,
  status: Int,
  reply: Text,
}

fn Exchange.send(self, key: Str) -> Reply {
  client = signed_in(@caller)
  if @method == "GET" { return client.get(@path) }
  with_key(client, key).call(@method, @path, @body)
}

fn exchanges_in(lines: Str) -> List<Exchange> {
  lines.lines().map(line => json.try_decode<Exchange>(line) else panic("each line is an exchange"))
}

fn expect_same_replies(exchanges: Str) {
  for first in exchanges_in(exchanges) {
    again = first.send(first.key)
    expect again.status() == first.status and again.body == first.reply
  }
}

// The program at commit d1c72f5 wrote this data in a scene, and sent these replies. The fan's motor
// has a typed declaration of AE, for days -10 to 30.
const before_register = embed "../../test/before_register/data/"
const before_register_request: Str = embed "../../test/before_register/request.json"
const before_register_ruling: Str = embed "../../test/before_register/ruling.json"
const before_register_list: Str = embed "../../test/before_register/list.json"

test "a ruling from before the register is read, listed and retried as it was" {
  with_old_data(before_register, () => {
    _ = register(declaration(-10, 60))
    retry = with_key(clerk(), "before").post("/rulings", before_register_request)
    expect retry.status() == 201 and retry.body == before_register_ruling
    expect clerk().get("/rulings/{retry.text_at("id")}").body == before_register_ruling
    expect clerk().get("/rulings").body == before_register_list

    afresh = with_key(clerk(), "after").post("/rulings", before_register_request)
    expect afresh.json_at("verdicts") == retry.json_at("verdicts")
    expect_evidence(afresh, [], 30)
  })
}

// The program at commit cb638aa wrote this data, and sent these replies. Its rule for 84 needs a
// new heading, and its ruling is on the fan below.
const before_tolerance = embed "../../test/before_tolerance/data/"
const before_tolerance_rules: Str = embed "../../test/before_tolerance/rules.json"
const before_tolerance_ruling: Str = embed "../../test/before_tolerance/ruling.json"

test "a rule from before tolerances is as it was, until a specialist gives it one" {
  with_old_data(before_tolerance, () => {
    expect clerk().get("/agreements/india/rules").body == before_tolerance_rules
    old_id = clerk().get("/rulings").text_at("items.0.id")
    afresh = submit(fan(30, [motor(60), fan_part("blades", 10)]))
    expect_quote(afresh, "not_originating", "20.00")
    expect before_tolerance_ruling.contains(afresh.json_at("verdicts"))

    expect clerk().put(india_84, tolerating("10")).status() == 403
    expect specialist().put(india_84, tolerating("10")).status() == 200
    expect_quote(submit(fan(30, [motor(60), fan_part("blades", 10)])), "qualifies", "0.00")
    expect clerk().get("/rulings/{old_id}").body == before_tolerance_ruling
  })
}

// The program at commit 918fdd5 wrote this data, in the scene that these exchanges are from. It
// has UK as a country, a declaration twice over, invisible and padded names, and assemblies with no
// work. Each write has its own key.
const before_refusals = embed "../../test/before_refusals/data/"
const before_refusals_exchanges: Str = embed "../../test/before_refusals/exchanges.jsonl"

test "what a laxer release accepted is retried, read and listed as it was" {
  with_old_data(before_refusals, () => expect_same_replies(before_refusals_exchanges))
}

test "what a laxer release accepted is refused under a new key" {
  with_old_data(before_refusals, () => {
    for first in exchanges_in(before_refusals_exchanges).filter(each => each.method != "GET") {
      expected = match first.key {
        "first" | "twin" => "repeats"
        "nested" => "no_work"
        else => "bad_request"
      }

      expect first.send("new").text_at("error") == expected
    }
  })
}

test "what a laxer release accepted can still be used, withdrawn and deleted" {
  with_old_data(before_refusals, () => {
    expect submit(bought_fan(100, source: source("W "))).json_at("duty.amount") == "0.00"
    withdraw(ids_at("/declarations", "supplier=V")[0])
    for path in ["/tariffs/UK/84", "/agreements/britain"] {
      expect specialist().delete(path).status() == 204
    }
  })
}

test "an older agreement with UK can be given rules, and an older origin of UK isn't GB" {
  with_old_data(before_refusals, () => {
    expect specialist().delete("/agreements/britain/rules/84").status() == 204
    expect specialist().put("/agreements/britain/rules/84", forty_percent).status() == 201
    expect specialist().put("/agreements/india", india_with_britain).status() == 200
    british = ids_at("/declarations", "supplier=V")[0]
    ruling = submit(fan(10, [motor(40, source: source("V")), fan_part("blades", 50)]))

    expect ruling.json_at("duty.amount") == "20.00"
    expect ruling.text_at("verdicts.1.agreement") == "india"
    expect ruling.text_at("verdicts.1.blockers.1.id") == "motor"
    expect ruling.text_at("verdicts.1.blockers.1.reason") == "declared_elsewhere"
    expect_evidence(ruling, [("motor", british, "UK")], none)
  })
}

// The program at commit 0fd517f wrote this data, in the scene that these exchanges are from. Its
// ruling has a blocker for every reason, and one of its declarations is withdrawn.
const before_tidying = embed "../../test/before_tidying/data/"
const before_tidying_exchanges: Str = embed "../../test/before_tidying/exchanges.jsonl"

test "an older ruling with every kind of blocker is retried, read and listed as it was" {
  with_old_data(before_tidying, () => expect_same_replies(before_tidying_exchanges))
}
