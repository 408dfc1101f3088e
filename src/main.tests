// These tests run the real server on a simulated network, disk and clock. Those here are about
// who may call each route, and what's logged. The rest are in scenes/, by subject.
import server/access_test { Customer }
import server/request_search
import server/scenarios { start, wait }
import ./scenes/helpers {
  clerk, declaration, fan, fan_part, fan_with_sourced_motor, fan_with_typed_blades, forty_percent,
  india, india_84, motor, register, signed_in, source, specialist, submit, tolerating, typed,
  withdraw,
}

with scenarios

const usual_tokens: List<Text> = [
  "SPECIALIST_TOKENS=sara:sara-0123456789abcdef", "CLERK_TOKENS=carl:[REDACTED]",
]

pub fn with_server(scene: fn()) { scenarios.run(main, settings: usual_tokens, scene) }

// Runs a scene an hour after an older release wrote these files, so that its keys still hold.
pub fn with_old_data(files: [(Str, [u8])], scene: fn()) {
  scenarios.run(main, autostart: false, settings: usual_tokens, () => {
    for (name, bytes) in files { scenarios.write_file("data/{name}", bytes) }
    wait(1h)
    start([])
    scene()
  })
}

// There's one warehouse, so each "customer" is the same people with an agreement of that name.
fn set_up_customer(name: Str) -> Customer {
  _ = specialist().put("/tariffs/IN/84", `{"rate":10}`)
  _ = specialist().put("/agreements/{name}", india.replace("CEPA", name))
  _ = specialist().put("/agreements/{name}/rules/84", forty_percent)
  _ = specialist().put("/agreements/{name}/rules/85", tolerating("10"))
  _ = register(declaration(supplier: name))
  withdraw(register(declaration(-10, 60, supplier: name)))
  _ = submit(fan(15, [motor(60), fan_part("blades", 25, typed("IN"))], id: name))
  _ = submit(fan_with_sourced_motor(source(name)))
  Customer {
    people: [specialist(), clerk()],
    refused: [
      (clerk(), "PUT DELETE /agreements/*"),
      (clerk(), "PUT DELETE /tariffs/*"),
      (clerk(), "POST /declarations/:id/withdrawal"),
    ],
  }
}

test "strangers see nothing, and clerks change no agreement or rate" {
  set_time_limit(5m)
  access_test.run(with_server, set_up_customer, [:shared("/*")])
}

test "no sequence of requests breaks a rule or gets a 500" (seed: request_search.Seed) {
  request_search.run(with_server, seed, set_up_customer)
}

test "a token that's in both settings has only a clerk's rights" {
  // The clerks' setting may have it under the same name or another.
  name = each("sara", "carl")
  tokens: List<Text> = [
    "SPECIALIST_TOKENS=sara:sara-0123456789abcdef,sam:sam-0123456789abcdef",
    "CLERK_TOKENS={name}:sara-0123456789abcdef",
  ]
  scenarios.run(main, settings: tokens, () => {
    (in_both, sam) = (signed_in("sara"), signed_in("sam"))
    for (path, body) in [
      ("/tariffs/IN/84", `{"rate":10}`),
      ("/agreements/india", india),
      ("/agreements/india/rules/84", forty_percent),
    ] {
      expect in_both.put(path, body).status() == 403
      expect sam.put(path, body).status() == 201
      expect in_both.delete(path).status() == 403
    }

    ruling = submit(fan_with_typed_blades(), by: in_both)
    expect ruling.text_at("agreement") == "india" and ruling.text_at("submitted_by") == name
  })
}

test "the audit log says which country's rate was changed" {
  with_server(() => {
    since = scenarios.checkpoint()
    expect specialist().put("/tariffs/SA/84", `{"rate":5}`).status() == 201
    expect specialist().delete("/tariffs/SA/84").status() == 204
    expect since.was_logged("PUT /tariffs/:country/:code caller sara on SA 84")
    expect since.was_logged("DELETE /tariffs/:country/:code caller sara on SA 84")
  })
}

// An audit line has a dash for each part of its path that isn't in `logged_params`.
fn with_audited_server(scene: fn()) {
  with_server(() => {
    since = scenarios.checkpoint()
    scene()
    writes = since.log_lines().filter(line => line.contains("audit: attempt"))
    expect not writes.is_empty()
    for line in writes { expect not line.words().has("-") }
  })
}

// The access test calls every route, including any that's added later.
test "the audit log names all that a write's path does" {
  set_time_limit(5m)
  access_test.run(with_audited_server, set_up_customer, [:shared("/*")])
}

test "the audit lines of a registration and of a clerk's refused write have just the route" {
  with_server(() => {
    since = scenarios.checkpoint()
    id = register(declaration())
    expect clerk().put(india_84, forty_percent).status() == 403
    wait(5m)
    expect since.log_lines().any(line => line.ends_with("POST /declarations caller carl"))
    expect since.was_logged(`role_too_low "PUT /agreements/:id/rules/:code" status 403 caller carl`)
    expect not since.was_logged(id) and not since.was_logged("india")
  })
}
