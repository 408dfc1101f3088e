// These tests run the real server on a simulated network, disk and clock.
import json
import server/access_test { Customer }
import server/request_search
import server/scenarios { Reply, start, wait }
import ./scenes/helpers {
  bought_fan, clerk, crash_and_restart, declaration, expect_clash, expect_evidence,
  expect_motor_blocks, expect_quote, expect_too_short, fan, fan_part, fan_with_sourced_motor,
  fan_with_typed_blades, forty_percent, ids_at, india, india_84, india_with_britain, motor,
  register, send_declaration, set_up_india, signed_in, source, specialist, submit, tolerating,
  typed, with_key, withdraw,
}
import ./trade { Country }

with scenarios

const usual_tokens: List<Text> = [
  "SPECIALIST_TOKENS=sara:sara-0123456789abcdef", "CLERK_TOKENS=carl:carl-0123456789abcdef",
]

pub fn with_server(scene: fn()) { scenarios.run(main, settings: usual_tokens, scene) }

// Runs a scene an hour after an older release wrote these files, so that its keys still hold.
pub fn with_old_data(files: [(Str, [u8])], scene: fn()) {
  scenarios.run(main, autostart: false, settings: usual_tokens, () => {
    for (name, bytes) in files { scenarios.write_file("data/{name}", bytes) }
    wait(1h)
    start([])
    scene()
  })
}

// There's one warehouse, so each "customer" is the same people with an agreement of that name.
fn set_up_customer(name: Str) -> Customer {
  _ = specialist().put("/tariffs/IN/84", `{"rate":10}`)
  _ = specialist().put("/agreements/{name}", india.replace("CEPA", name))
  _ = specialist().put("/agreements/{name}/rules/84", forty_percent)
  _ = specialist().put("/agreements/{name}/rules/85", tolerating("10"))
  _ = register(declaration(supplier: name))
  withdraw(register(declaration(-10, 60, supplier: name)))
  _ = submit(fan(15, [motor(60), fan_part("blades", 25, typed("IN"))], id: name))
  _ = submit(fan_with_sourced_motor(source(name)))
  Customer {
    people: [specialist(), clerk()],
    refused: [
      (clerk(), "PUT DELETE /agreements/*"),
      (clerk(), "PUT DELETE /tariffs/*"),
      (clerk(), "POST /declarations/:id/withdrawal"),
    ],
  }
}

test "strangers see nothing, and clerks change no agreement or rate" {
  set_time_limit(5m)
  access_test.run(with_server, set_up_customer, [:shared("/*")])
}

test "no sequence of requests breaks a rule or gets a 500" (seed: request_search.Seed) {
  request_search.run(with_server, seed, set_up_customer)
}

test "a token that's in both settings has only a clerk's rights" {
  // The clerks' setting may have it under the same name or another.
  name = each("sara", "carl")
  tokens: List<Text> = [
    "SPECIALIST_TOKENS=sara:sara-0123456789abcdef,sam:sam-0123456789abcdef",
    "CLERK_TOKENS={name}:sara-0123456789abcdef",
  ]
  scenarios.run(main, settings: tokens, () => {
    (in_both, sam) = (signed_in("sara"), signed_in("sam"))
    for (path, body) in [
      ("/tariffs/IN/84", `{"rate":10}`),
      ("/agreements/india", india),
      ("/agreements/india/rules/84", forty_percent),
    ] {
      expect in_both.put(path, body).status() == 403
      expect sam.put(path, body).status() == 201
      expect in_both.delete(path).status() == 403
    }

    ruling = submit(fan_with_typed_blades(), by: in_both)
    expect ruling.text_at("agreement") == "india" and ruling.text_at("submitted_by") == name
  })
}

// There are few of each, so that edits overwrite one another and rates tie.
table Pact | id: Str {
  gulf     | "gulf"
  gulf_2   | "gulf-2"
  india    | "india"
}

table Market | country: Str {
  india      | "IN"
  saudi      | "SA"
}

table Start | code: Str {
  chapter   | "84"
  heading   | "8414"
  whole     | "841451"
  other     | "8415"
  longer    | "84145190"
}

table Threshold | share: Int {
  low           | 15
  exact         | 40
  high          | 41
}

table Levy | rate: Int {
  free     | 0
  low      | 5
  middle   | 10
  high     | 20
}

data Deal { market: Market, counts_india: Bool }

type Edit =
  | set_rate(Market, Start, Levy)
  | drop_rate(Market, Start)
  | set_agreement(Pact, Deal)
  | drop_agreement(Pact)
  | set_rule(Pact, Start, Threshold, Levy)
  | drop_rule(Pact, Start)
  | next_day
  | crash

type Edits = List<Edit> where it.size <= 10

data Model {
  rates: Map<(Market, Start), Levy> = Map(),
  deals: Map<Pact, Deal> = Map(),
  rules: Map<(Pact, Start), (Threshold, Levy)> = Map(),
  days: Int = 0,
}

// Makes an edit to both the server and the model.
fn Model.apply(edit self, step: Edit) {
  sara = specialist()
  match step {
    :set_rate(market, prefix, levy) => {
      _ = sara.put("/tariffs/{market.country}/{prefix.code}", "\{\"rate\":{levy.rate}}")
      @rates[(market, prefix)] = levy
    }
    :drop_rate(market, prefix) => {
      _ = sara.delete("/tariffs/{market.country}/{prefix.code}")
      _ = @rates.swap_remove((market, prefix))
    }
    :set_agreement(pact, deal) => {
      partners: List<Text> = if deal.counts_india { ["IN"] } else { [] }
      destinations: List<Text> = [deal.market.country]
      body = json.object()
        .put("name", pact.id)
        .put("destinations", destinations)
        .put("cumulates_with", partners)
      _ = sara.put("/agreements/{pact.id}", body.finish())
      @deals[pact] = deal
    }
    :drop_agreement(pact) => {
      _ = sara.delete("/agreements/{pact.id}")
      _ = @deals.swap_remove(pact)
      @rules.retain((key, _) => key.0 != pact)
    }
    :set_rule(pact, prefix, threshold, levy) => {
      body = json.object().put("min_local_share", threshold.share).put("rate", levy.rate)
      _ = sara.put("/agreements/{pact.id}/rules/{prefix.code}", body.finish())
      if @deals.has(pact) { @rules[(pact, prefix)] = (threshold, levy) }
    }
    :drop_rule(pact, prefix) => {
      _ = sara.delete("/agreements/{pact.id}/rules/{prefix.code}")
      _ = @rules.swap_remove((pact, prefix))
    }
    :next_day => {
      wait(24h)
      @days += 1
    }
    :crash => crash_and_restart()
  }
}

data Quote { standard: Int, rate: Int, agreement: Text? }

// The fan's code is 841451.
fn Model.finds_code_too_short(self, market: Market) -> Bool {
  @rates.has((market, :longer))
    or @deals.any((pact, deal) => deal.market == market and @rules.has((pact, :longer)))
}

// This is for a fan that's worth 100, of which 15 is work. Another 25 is from India, by a
// declaration that runs out after the first day.
fn Model.quote(self, market: Market) -> Quote? {
  longest_first = [Start.whole, :heading, :chapter]
  standard = try longest_first.filter_map(each => @rates.get((market, each))?.rate).first()
  var best = Quote { standard, rate: standard, agreement: none }
  for pact in Pact.all {
    deal = @deals.get(pact) else continue
    governing = longest_first.first_where(each => @rules.has((pact, each))) else continue
    (threshold, levy) = @rules.get((pact, governing)) else continue
    local = if deal.counts_india and @days == 0 { 40 } else { 15 }
    if deal.market == market and local >= threshold.share and levy.rate < best.rate {
      best = Quote { standard, rate: levy.rate, agreement: pact.id }
    }
  }

  best
}

test "after any edits, a clerk is quoted what a plain model quotes, and old rulings stay" (
  edits: Edits,
) {
  set_time_limit(5m)
  with_server(() => {
    var model = Model {}, given = List<Reply>()
    model.apply(:set_rate(:india, :chapter, :high))
    for pact in Pact.all {
      model.apply(:set_agreement(pact, Deal { market: :india, counts_india: true }))
      model.apply(:set_rule(pact, :chapter, :exact, :middle))
    }

    for step in edits {
      model.apply(step)
      for market in Market.all {
        ruling = submit(fan_with_typed_blades(typed("IN", last_day: 0)), to: market.country)
        if model.finds_code_too_short(market) {
          expect_too_short(ruling, "product", "84145190")
          continue
        }

        quote = model.quote(market) else {
          expect ruling.status() == 422 and ruling.text_at("error") == "no_tariff"
          continue
        }

        expect ruling.json_at("standard_duty.amount") == "{quote.standard}.00"
        expect ruling.json_at("duty.amount") == "{quote.rate}.00"
        expect ruling.json_at("agreement")
          == (quote.agreement.map(id => json.quote(id)) else "null")
        expect ruling.int_at("verdicts.size") == model.deals.size
        given.push(ruling)
      }
    }

    for ruling in given {
      expect clerk().get("/rulings/{ruling.text_at("id")}").body == ruling.body
    }
  })
}

test "the audit log says which country's rate was changed" {
  with_server(() => {
    since = scenarios.checkpoint()
    expect specialist().put("/tariffs/SA/84", `{"rate":5}`).status() == 201
    expect specialist().delete("/tariffs/SA/84").status() == 204
    expect since.was_logged("PUT /tariffs/:country/:code caller sara on SA 84")
    expect since.was_logged("DELETE /tariffs/:country/:code caller sara on SA 84")
  })
}

// An audit line has a dash for each part of its path that isn't in `logged_params`.
fn with_audited_server(scene: fn()) {
  with_server(() => {
    since = scenarios.checkpoint()
    scene()
    writes = since.log_lines().filter(line => line.contains("audit: attempt"))
    expect not writes.is_empty()
    for line in writes { expect not line.words().has("-") }
  })
}

// The access test calls every route, including any that's added later.
test "the audit log names all that a write's path does" {
  set_time_limit(5m)
  access_test.run(with_audited_server, set_up_customer, [:shared("/*")])
}

// The program at commit d1c72f5 wrote this data in a scene, and sent these replies. The fan's motor
// has a typed declaration of AE, for days -10 to 30.
const before_register = embed "../test/before_register/data/"
const before_register_request: Str = embed "../test/before_register/request.json"
const before_register_ruling: Str = embed "../test/before_register/ruling.json"
const before_register_list: Str = embed "../test/before_register/list.json"

test "a ruling from before the register is read, listed and retried as it was" {
  with_old_data(before_register, () => {
    _ = register(declaration(-10, 60))
    retry = with_key(clerk(), "before").post("/rulings", before_register_request)
    expect retry.status() == 201 and retry.body == before_register_ruling
    expect clerk().get("/rulings/{retry.text_at("id")}").body == before_register_ruling
    expect clerk().get("/rulings").body == before_register_list

    afresh = with_key(clerk(), "after").post("/rulings", before_register_request)
    expect afresh.json_at("verdicts") == retry.json_at("verdicts")
    expect_evidence(afresh, [], 30)
  })
}

// There are few of each, so that declarations overlap, tie and conflict.
type NearDay = Int where -2 <= it <= 2
type Span = Int where 0 <= it <= 3
type Age = Int where 0 <= it <= 3
type Land = ae | india | china
type Numbers = first | second | both

data Filing { numbers: Numbers, land: Land, first_day: NearDay, span: Span, is_by_specialist: Bool }

// To refile is to send an earlier filing's origin and days again.
type RegisterStep =
  | file(Filing)
  | refile(Age, Numbers, is_by_specialist: Bool)
  | withdraw(Age)
  | next_day
  | crash

type RegisterSteps = List<RegisterStep> where it.size <= 12

data Filed {
  id: Text,
  filing: Filing,
  numbers: List<Text>,
  origin: Country,
  days: List<Int>,
  is_withdrawn: Bool = false,
  rulings: List<Text> = [],
}

fn Filed.last_day(self) -> Int { @days[@days.size - 1] }

data RegisterModel { filed: List<Filed> = [], today: Int = 0 }

// Takes a step in both the server and the model.
fn RegisterModel.apply(edit self, step: RegisterStep) {
  match step {
    :file(filing) => @file(filing)
    :refile(age, numbers, is_by_specialist) => if age < @filed.size {
      @file(Filing { ..@filed[@filed.size - 1 - age].filing, numbers, is_by_specialist })
    }
    :withdraw(age) => if age < @filed.size {
      edit chosen = @filed[@filed.size - 1 - age]
      withdraw(chosen.id)
      chosen.is_withdrawn = true
    }
    :next_day => {
      wait(24h)
      @today += 1
    }
    :crash => crash_and_restart()
  }
}

fn RegisterModel.file(edit self, filing: Filing) {
  numbers: List<Text> = match filing.numbers {
    :first => ["M-1"]
    :second => ["M-2"]
    :both => ["M-2", "M-1"]
  }

  origin: Country = match filing.land {
    :ae => "AE"
    :india => "IN"
    :china => "CN"
  }

  days = List.filled_by(filing.span + 1, at => filing.first_day + at)
  body = declaration(days[0], days[filing.span], origin, part_numbers: numbers)
  sender = if filing.is_by_specialist { specialist() } else { clerk() }
  reply = send_declaration(body, by: sender)
  rivals = @filed.filter(other => {
    not other.is_withdrawn
      and other.origin != origin
      and other.numbers.any(number => numbers.has(number))
      and other.days.any(shared_day => days.has(shared_day))
  })

  repeated = @filed.filter(other => {
    other.origin == origin
      and other.days == days
      and other.numbers.any(number => numbers.has(number))
  })

  standing = repeated.filter(other => not other.is_withdrawn)
  if not rivals.is_empty() {
    expect_clash(reply, "conflicts", rivals.map(other => other.id))
  } else if not standing.is_empty() {
    expect_clash(reply, "repeats", standing.map(other => other.id))
  } else if not repeated.is_empty() and not filing.is_by_specialist {
    expect_clash(reply, "repeats", repeated.map(other => other.id))
  } else {
    expect reply.status() == 201
    @filed.push(Filed { id: reply.text_at("id"), filing, numbers, origin, days })
  }
}

fn RegisterModel.reason_for(self, number: Text) -> Str {
  own = @filed.filter(one => one.numbers.has(number))
  standing = own.filter(one => not one.is_withdrawn)
  if own.any(one => one.is_withdrawn and one.days.has(@today)) { return "declaration_withdrawn" }
  if standing.any(one => one.last_day() < @today) { return "declaration_expired" }
  if standing.is_empty() { "no_declaration" } else { "declaration_not_yet_valid" }
}

fn RegisterModel.check_ruling(edit self, number: Text) {
  ruling = submit(fan_with_sourced_motor(source(part_number: number)))
  var best: Size? = none
  for at, one in @filed {
    if one.is_withdrawn or not one.numbers.has(number) or not one.days.has(@today) { continue }
    if best is some(earlier) and @filed[earlier].last_day() >= one.last_day() { continue }
    best = at
  }

  at = best else {
    expect_motor_blocks(ruling, @reason_for(number))
    return expect_evidence(ruling, [], none)
  }

  edit used = @filed[at]
  used.rulings.insert(0, ruling.text_at("id"))
  expect_evidence(
    ruling,
    [("motor", used.id, used.origin)],
    if used.origin == "CN" { none } else { used.last_day() },
  )

  declared = typed(used.origin, first_day: used.days[0], last_day: used.last_day())
  as_typed = submit(fan(10, [motor(40, declared), fan_part("blades", 50)]))
  for field in ["verdicts", "duty", "agreement", "evidence_until"] {
    expect ruling.json_at(field) == as_typed.json_at(field)
  }

  expect as_typed.json_at("declarations_used") == "[]"
}

test "whatever is registered and withdrawn, a part uses what a plain model does, as if it were typed" (
  steps: RegisterSteps,
) {
  set_time_limit(5m)
  with_server(() => {
    set_up_india()
    var model = RegisterModel {}
    for step in steps {
      model.apply(step)
      for number in ["M-1", "M-2"] { model.check_ruling(number) }
    }

    expect ids_at("/declarations") == model.filed.map(one => one.id).reversed()
    for one in model.filed {
      expect ids_at("/declarations/{one.id}/rulings") == one.rulings
    }
  })
}

// The program at commit cb638aa wrote this data, and sent these replies. Its rule for 84 needs a
// new heading, and its ruling is on the fan below.
const before_tolerance = embed "../test/before_tolerance/data/"
const before_tolerance_rules: Str = embed "../test/before_tolerance/rules.json"
const before_tolerance_ruling: Str = embed "../test/before_tolerance/ruling.json"

test "a rule from before tolerances is as it was, until a specialist gives it one" {
  with_old_data(before_tolerance, () => {
    expect clerk().get("/agreements/india/rules").body == before_tolerance_rules
    old_id = clerk().get("/rulings").text_at("items.0.id")
    afresh = submit(fan(30, [motor(60), fan_part("blades", 10)]))
    expect_quote(afresh, "not_originating", "20.00")
    expect before_tolerance_ruling.contains(afresh.json_at("verdicts"))

    expect clerk().put(india_84, tolerating("10")).status() == 403
    expect specialist().put(india_84, tolerating("10")).status() == 200
    expect_quote(submit(fan(30, [motor(60), fan_part("blades", 10)])), "qualifies", "0.00")
    expect clerk().get("/rulings/{old_id}").body == before_tolerance_ruling
  })
}

// The program at commit 918fdd5 wrote this data, in the scene that these exchanges are from. It
// has UK as a country, a declaration twice over, invisible and padded names, and assemblies with no
// work. Each write has its own key.
const before_refusals = embed "../test/before_refusals/data/"
const before_refusals_exchanges: Str = embed "../test/before_refusals/exchanges.jsonl"

data Exchange is json.Json {
  caller: Text,
  method: Text,
  path: Text,
  key: Text,
  body: Text,
  status: Int,
  reply: Text,
}

fn Exchange.send(self, key: Str) -> Reply {
  client = signed_in(@caller)
  if @method == "GET" { return client.get(@path) }
  with_key(client, key).call(@method, @path, @body)
}

fn exchanges_in(lines: Str) -> List<Exchange> {
  lines.lines().map(line => json.try_decode<Exchange>(line) else panic("each line is an exchange"))
}

fn expect_same_replies(exchanges: Str) {
  for first in exchanges_in(exchanges) {
    again = first.send(first.key)
    expect again.status() == first.status and again.body == first.reply
  }
}

test "what a laxer release accepted is retried, read and listed as it was" {
  with_old_data(before_refusals, () => expect_same_replies(before_refusals_exchanges))
}

// The program at commit 0fd517f wrote this data, in the scene that these exchanges are from. Its
// ruling has a blocker for every reason, and one of its declarations is withdrawn.
const before_tidying = embed "../test/before_tidying/data/"
const before_tidying_exchanges: Str = embed "../test/before_tidying/exchanges.jsonl"

test "an older ruling with every kind of blocker is retried, read and listed as it was" {
  with_old_data(before_tidying, () => expect_same_replies(before_tidying_exchanges))
}

test "what a laxer release accepted can still be used, withdrawn and deleted" {
  with_old_data(before_refusals, () => {
    expect submit(bought_fan(100, source: source("W "))).json_at("duty.amount") == "0.00"
    withdraw(ids_at("/declarations", "supplier=V")[0])
    for path in ["/tariffs/UK/84", "/agreements/britain"] {
      expect specialist().delete(path).status() == 204
    }
  })
}

test "what a laxer release accepted is refused under a new key" {
  with_old_data(before_refusals, () => {
    for first in exchanges_in(before_refusals_exchanges).filter(each => each.method != "GET") {
      expected = match first.key {
        "first" | "twin" => "repeats"
        "nested" => "no_work"
        else => "bad_request"
      }

      expect first.send("new").text_at("error") == expected
    }
  })
}

test "the audit lines of a registration and of a clerk's refused write have just the route" {
  with_server(() => {
    since = scenarios.checkpoint()
    id = register(declaration())
    expect clerk().put(india_84, forty_percent).status() == 403
    wait(5m)
    expect since.log_lines().any(line => line.ends_with("POST /declarations caller carl"))
    expect since.was_logged(`role_too_low "PUT /agreements/:id/rules/:code" status 403 caller carl`)
    expect not since.was_logged(id) and not since.was_logged("india")
  })
}

test "an older agreement with UK can be given rules, and an older origin of UK isn't GB" {
  with_old_data(before_refusals, () => {
    expect specialist().delete("/agreements/britain/rules/84").status() == 204
    expect specialist().put("/agreements/britain/rules/84", forty_percent).status() == 201
    expect specialist().put("/agreements/india", india_with_britain).status() == 200
    british = ids_at("/declarations", "supplier=V")[0]
    ruling = submit(fan(10, [motor(40, source: source("V")), fan_part("blades", 50)]))

    expect ruling.json_at("duty.amount") == "20.00"
    expect ruling.text_at("verdicts.1.agreement") == "india"
    expect ruling.text_at("verdicts.1.blockers.1.id") == "motor"
    expect ruling.text_at("verdicts.1.blockers.1.reason") == "declared_elsewhere"
    expect_evidence(ruling, [("motor", british, "UK")], none)
  })
}
