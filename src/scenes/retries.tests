// What a request gets when its idempotency key has been used before.
import tasks
import server/scenarios { kill, start, wait }
import ../main { with_server }
import ../parts { Item }
import ../samples { assembled }
import ./helpers {
  clerk, crash_and_restart, declaration, expect_repeat, expect_too_short, fan,
  fan_with_typed_blades, forty_percent, ids_at, india, motor, ninety_percent, request_for,
  send_declaration, set_up_india, set_up_india_and_gulf, specialist, submit, with_key,
}

with scenarios

test "whatever fails, a ruling that was given is kept, and a retry doesn't make another" {
  set_time_limit(5m)
  with_server(() => {
    set_up_india_and_gulf()
    replies = simulate(
      () => tasks.map_index(2, number => submit(fan_with_typed_blades(), key: "key-{number}"))
    )
    for reply in replies {
      if reply.end is :status(201) {
        expect clerk().get("/rulings/{reply.text_at("id")}").body == reply.body
      }
    }

    for number in 0..2 {
      expect submit(fan_with_typed_blades(), key: "key-{number}").status() == 201
    }

    expect clerk().get("/rulings").int_at("items.size") == 2
  })
}

test "whatever fails, a retry gets its first declaration, and doesn't make another" {
  set_time_limit(5m)
  with_server(() => {
    twins =
      simulate(() => tasks.map_index(2, _ => send_declaration(declaration(0, 30), key: "renewal")))
    retry = send_declaration(declaration(0, 30), key: "renewal")
    for twin in twins {
      if twin.end is :status(201) { expect_repeat(retry, twin) }
    }

    expect send_declaration(declaration(0, 31), key: "renewal").text_at("error") == "key_reused"
    expect ids_at("/declarations") == [retry.text_at("id")]
  })
}

test "a retry gets its first ruling, even once the standard rates are gone" {
  with_server(() => {
    set_up_india_and_gulf()
    first = submit(fan_with_typed_blades(), key: "key-0")
    for code in ["84", "8414"] {
      expect specialist().delete("/tariffs/IN/{code}").status() == 204
    }

    expect submit(fan_with_typed_blades(), key: "key-0").body == first.body
    expect submit(fan_with_typed_blades(), key: "key-1").status() == 422
  })
}

test "a list that's refused doesn't use up its key" {
  with_server(() => {
    set_up_india()
    product = fan(40, [motor(60)])
    unpriced = submit(product, to: "KR", key: "fan")
    expect unpriced.status() == 422 and unpriced.text_at("error") == "no_tariff"

    expect specialist().put("/tariffs/KR/84", `{"rate":8}`).status() == 201
    ruling = submit(product, to: "KR", key: "fan")
    expect ruling.status() == 201 and ruling.json_at("duty.amount") == "8.00"
    expect ids_at("/rulings") == [ruling.text_at("id")]
  })
}

test "a key may be of any length, and one that's empty or sent twice is refused" {
  with_server(() => {
    set_up_india()
    long = "k".repeat(9_000)
    first = submit(fan_with_typed_blades(), key: long)
    expect_repeat(submit(fan_with_typed_blades(), key: long), first)

    // These are written out, since a test client sends neither.
    body = request_for(fan_with_typed_blades())
    for keys in ["idempotency-key: ", "idempotency-key: a\r\nidempotency-key: b"] {
      request = "POST /rulings HTTP/1.1\r\nhost: 127.0.0.1\r\ncontent-type: application/json\r\n"
        + "authorization: Bearer [REDACTED]\r\ncontent-length: {body.size}\r\n"
        + "{keys}\r\n\r\n{body}"
      scenarios.connect_to("raw", scenarios.port)
      expect scenarios.write_bytes("raw", request, 5s).contains("odd_key")
      scenarios.close("raw")
    }
  })
}

test "a specialist who has become a clerk gets 409 for a retry, and nothing is made twice" {
  (path, body) =
    each(("/rulings", request_for(fan_with_typed_blades())), ("/declarations", declaration()))
  with_server(() => {
    set_up_india()
    sara = with_key(specialist(), "first")
    first = sara.post(path, body)
    kill()
    start([
      "SPECIALIST_TOKENS=\{}",
      "CLERK_TOKENS=carl:[REDACTED],sara:sara-0123456789abcdef",
    ])

    retry = sara.post(path, body)
    expect retry.status() == 409 and retry.text_at("error") == "role_lowered"
    expect ids_at(path) == [first.text_at("id")]
    expect sara.get("{path}/{first.text_at("id")}").body == first.body
  })
}

// A ruling's size grows with its parts times its agreements.
fn set_up_thirty_agreements() {
  set_up_india()
  for number in 1..30 {
    expect specialist().put("/agreements/india-{number}", india).status() == 201
    expect specialist().put("/agreements/india-{number}/rules/84", forty_percent).status() == 201
  }
}

fn pump(motor_count: Size) -> Item {
  assembled("pump", "841370", 1, List.filled_by(motor_count, at => motor(1, id: "motor {at}")))
}

test "a retry gets a ruling of over 1 MiB, even after a restart or a new rule" {
  set_time_limit(5m)
  with_server(() => {
    set_up_thirty_agreements()
    first = submit(pump(400), key: "pump")
    expect first.status() == 201 and first.body.size > 1 << 20
    expect_repeat(submit(pump(400), key: "pump"), first)
    crash_and_restart()
    expect_repeat(submit(pump(400), key: "pump"), first)
    expect specialist().put("/agreements/india/rules/84137010", ninety_percent).status() == 201
    expect_repeat(submit(pump(400), key: "pump"), first)

    reused = submit(pump(399), key: "pump")
    expect reused.status() == 409 and reused.text_at("error") == "key_reused"
    expect_too_short(submit(pump(400), key: "another"), "product", "84137010")
    expect clerk().get("/rulings").int_at("items.size") == 1
  })
}

test "a large ruling's key belongs to its sender, and can be used afresh after a day" {
  set_time_limit(5m)
  with_server(() => {
    set_up_thirty_agreements()
    first = submit(pump(400), key: "pump")
    saras = submit(fan_with_typed_blades(), key: "pump", by: specialist())
    expect saras.status() == 201
    expect_repeat(submit(pump(400), key: "pump"), first)

    wait(25h)
    second = submit(pump(400), key: "pump")
    expect second.text_at("id") != first.text_at("id")
    expect_repeat(submit(pump(400), key: "pump"), second)
  })
}

type Interlude =
  | nothing
  | crash
  | almost_a_day
  | stricter_rule
  | longer_rate
  | no_rate
  | no_agreement

fn play(interlude: Interlude) {
  sara = specialist()
  match interlude {
    :nothing => {}
    :crash => crash_and_restart()
    :almost_a_day => wait(23h + 50m)
    :stricter_rule => expect sara.put("/agreements/india/rules/84", ninety_percent).status() == 200
    :longer_rate => expect sara.put("/tariffs/IN/84137010", `{"rate":35}`).status() == 201
    :no_rate => expect sara.delete("/tariffs/IN/84").status() == 204
    :no_agreement => expect sara.delete("/agreements/india").status() == 204
  }
}

test "whatever a ruling's size, and whatever comes between, its twins and retries all get it" {
  set_time_limit(5m)
  (motor_count, interlude) = (each(1, 40, 400), each(Interlude.all))
  with_server(() => {
    set_up_thirty_agreements()
    twins = tasks.map_index(2, _ => submit(pump(motor_count), key: "pump"))
    expect twins[0].status() == 201 and twins[1].status() == 201
    expect twins[0].body == twins[1].body

    play(interlude)
    expect_repeat(submit(pump(motor_count), key: "pump"), twins[0])
    expect clerk().get("/rulings/{twins[0].text_at("id")}").body == twins[0].body
    expect clerk().get("/rulings").int_at("items.size") == 1
  })
}
