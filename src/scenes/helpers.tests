// What the scenes share: their callers, what they send, and what they expect of a reply.
import json
import server/scenarios { Reply, TestClient, as_user, kill, start }
import ../codes { Code }
import ../parts { Declaration, Item, ItemId, Part, PartNumber, Price, Source, Supplier, WorkCost }
import ../samples { assembled, day }
import ../trade { Country, Name }

pub fn signed_in(name: Str) -> TestClient {
  as_user(name).with_header("authorization", "Bearer {name}-0123456789abcdef")
}

pub fn specialist() -> TestClient { signed_in("sara") }

pub fn clerk() -> TestClient { signed_in("carl") }

pub fn with_key(client: TestClient, key: Str?) -> TestClient {
  if key is some(sent) { client.with_header("idempotency-key", sent) } else { client }
}

pub fn crash_and_restart() {
  kill()
  start([])
}

// Follows a list to its end, two items at a time.
pub fn ids_at(path: Str, filter: Str = "") -> List<Text> {
  var ids = List<Text>(), cursor = ""
  loop {
    page = clerk().get("{path}?limit=2&from={cursor}&{filter}")
    for at in 0..page.int_at("items.size") { ids.push(page.text_at("items.{at}.id")) }
    if page.json_at("next") == "null" { return ids }
    cursor = page.text_at("next")
  }
}

pub const india = `{"name":"UAE-India CEPA","destinations":["IN"],"cumulates_with":["IN"]}`

pub const india_with_britain = `{"name":"India","destinations":["IN"],"cumulates_with":["GB"]}`

pub const india_84 = "/agreements/india/rules/84"

pub const forty_percent = `{"min_local_share":40,"rate":0}`

pub const ninety_percent = `{"min_local_share":90,"rate":0}`

pub fn tolerating(percent: Str) -> Text {
  `{"code_change":"heading","tolerance":PERCENT,"rate":0}`.replace("PERCENT", percent)
}

// India's standard rate for 84 is 20, and its one agreement has this rule for 84.
pub fn set_up_india(rule: Str = forty_percent) {
  expect specialist().put("/tariffs/IN/84", `{"rate":20}`).status() == 201
  expect specialist().put("/agreements/india", india).status() == 201
  expect specialist().put(india_84, rule).status() == 201
}

// Two agreements cover India. The Gulf's has the higher rate, and doesn't count Indian parts.
pub fn set_up_india_and_gulf() {
  for (path, body) in [
    ("/tariffs/IN/84", `{"rate":10}`),
    ("/tariffs/IN/8414", `{"rate":20}`),
    ("/agreements/india", india),
    ("/agreements/india/rules/84", forty_percent),
    ("/agreements/gulf", `{"name":"Gulf","destinations":["IN","SA"]}`),
    ("/agreements/gulf/rules/84", `{"min_local_share":40,"rate":5}`),
  ] {
    expect specialist().put(path, body).status() == 201
  }
}

pub fn typed(
  origin: Country,
  supplier: Name = "Gulf Motors",
  first_day: Int = -10,
  last_day: Int = 30,
) -> Declaration {
  Declaration { supplier, origin, valid_from: day(first_day), valid_until: day(last_day) }
}

pub fn source(supplier: Supplier = "Gulf Motors", part_number: PartNumber = "M-1") -> Source {
  Source { supplier, part_number }
}

pub fn motor(
  cost: Price,
  declaration: Declaration? = none,
  source: Source? = none,
  id: ItemId = "motor",
) -> Item {
  :bought(Part { id, code: "850110", cost, declaration, source })
}

// It has the same heading as a fan, so it makes no change of code.
pub fn fan_part(
  id: ItemId,
  cost: Price,
  declaration: Declaration? = none,
  source: Source? = none,
) -> Item {
  :bought(Part { id, code: "841490", cost, declaration, source })
}

pub fn bought_fan(cost: Price, declaration: Declaration? = none, source: Source? = none) -> Item {
  :bought(Part { id: "bought fan", code: "841451", cost, declaration, source })
}

pub fn fan(work: WorkCost, items: List<Item>, code: Code = "841451", id: ItemId = "fan") -> Item {
  assembled(id, code, work, items)
}

// It's worth 100, and is 15% local, or 40% if its blades count.
pub fn fan_with_typed_blades(declaration: Declaration = typed("IN")) -> Item {
  fan(15, [motor(60), fan_part("blades", 25, declaration)])
}

// It's worth 100, and is 10% local, or 50% if its motor counts.
pub fn fan_with_sourced_motor(from: Source = source()) -> Item {
  fan(10, [motor(40, source: from), fan_part("blades", 50)])
}

pub fn request_for(product: Item, to: Str = "IN") -> Text {
  encoded = json.encode_deep(product) catch _ { panic("no test's list is that deep") }
  `{"destination":` + json.quote(to) + `,"product":` + encoded + `}`
}

pub fn submit(product: Item, to: Str = "IN", key: Str? = none, by: TestClient = clerk()) -> Reply {
  with_key(by, key).post("/rulings", request_for(product, to))
}

// An Item can't hold a name that the types refuse. So it has this, and `submit_named` sends the
// name in its place.
pub const stand_in = "STAND-IN"

pub fn submit_named(product: Item, name: Str, key: Str? = none) -> Reply {
  body = request_for(product).replace(json.quote(stand_in), json.quote(name))
  with_key(clerk(), key).post("/rulings", body)
}

pub fn declaration(
  first_day: Int = -10,
  last_day: Int = 30,
  origin: Str = "AE",
  supplier: Str = "Gulf Motors",
  part_numbers: List<Text> = ["M-1"],
) -> Text {
  json.object()
    .put("supplier", supplier)
    .put("origin", origin)
    .put("valid_from", day(first_day))
    .put("valid_until", day(last_day))
    .put("part_numbers", part_numbers)
    .finish()
}

pub fn send_declaration(body: Str, key: Str? = none, by: TestClient = clerk()) -> Reply {
  with_key(by, key).post("/declarations", body)
}

// Returns the new declaration's id.
pub fn register(body: Str) -> Text {
  reply = send_declaration(body)
  expect reply.status() == 201
  reply.text_at("id")
}

pub fn send_withdrawal(
  id: Str,
  reason: Str = "Wrong origin",
  by: TestClient = specialist(),
) -> Reply {
  by.post("/declarations/{id}/withdrawal", json.object().put("reason", reason).finish())
}

pub fn withdraw(id: Str) { expect send_withdrawal(id).status() == 200 }

pub fn expect_quote(reply: Reply, outcome: Str, duty: Str) {
  expect reply.status() == 201
  expect reply.text_at("verdicts.0.outcome") == outcome and reply.json_at("duty.amount") == duty
}

pub fn expect_motor_blocks(ruling: Reply, reason: Str) {
  expect_quote(ruling, "not_originating", "20.00")
  expect ruling.text_at("verdicts.0.blockers.1.id") == "motor"
  expect ruling.text_at("verdicts.0.blockers.1.reason") == reason
}

// Each use is an item, a declaration and an origin.
pub fn expect_evidence(ruling: Reply, used: List<(Text, Text, Text)>, last_day: Int?) {
  expected = used.map(((item, id, origin)) => {
    json.object().put("item", item).put("declaration", id).put("origin", origin).finish()
  })

  expect ruling.json_at("declarations_used") == "[{expected.join(",")}]"
  expect ruling.json_at("evidence_until") == json.encode(last_day.map(day))
}

pub fn expect_repeat(retry: Reply, first: Reply) {
  expect retry.status() == 201 and retry.body == first.body
  expect retry.header("x-already-done") == "1"
}

pub fn expect_refusal(reply: Reply, status: Int, code: Str, field: Str) {
  expect reply.status() == status
  expect reply.text_at("error") == code and reply.text_at("field") == field
}

pub fn expect_too_short(reply: Reply, field: Str, longer: Str) {
  expect_refusal(reply, 422, "code_too_short", field)
  expect reply.text_at("message").contains(longer)
}

pub fn expect_told_to_use_gb(reply: Reply, field: Str) {
  expect_refusal(reply, 400, "bad_request", field)
  expect reply.text_at("message").contains("use GB")
}

// The message has to name one of these declarations.
pub fn expect_clash(reply: Reply, code: Str, ids: [Text]) {
  expect reply.status() == 409 and reply.text_at("error") == code
  expect ids.any(id => reply.text_at("message").contains(id))
}
