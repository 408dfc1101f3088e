// Registering, listing and withdrawing declarations.
import tasks
import server/scenarios { anonymous }
import ../main { with_server }
import ./helpers {
  bought_fan, clerk, crash_and_restart, declaration, expect_clash, expect_quote, expect_repeat,
  ids_at, register, send_declaration, send_withdrawal, set_up_india, source, specialist, submit,
  withdraw,
}

with scenarios

test "a declaration is registered as it was sent, and outlasts a crash" {
  with_server(() => {
    body = declaration(-10, 0, part_numbers: ["M-2", "M 1"])
    expect send_declaration(body, by: anonymous()).status() == 401
    given = send_declaration(body)
    id = given.text_at("id")
    expect given.status() == 201 and given.is_time_near("entered_at", 0s)
    expect given.body.replace(id, "ID").replace(given.text_at("entered_at"), "NOW")
      == `{"id":"ID","supplier":"Gulf Motors","origin":"AE","valid_from":"2027-02-19",`
        + `"valid_until":"2027-03-01","part_numbers":["M-2","M 1"],"entered_by":"carl",`
        + `"entered_at":"NOW","withdrawal":null}`

    crash_and_restart()
    expect specialist().get("/declarations/{id}").body == given.body
    expect clerk().get("/declarations").json_at("items") == "[{given.body}]"
    expect clerk().get("/declarations/unknown").status() == 404
  })
}

test "declarations are listed newest first, and a supplier has to match exactly" {
  with_server(() => {
    suppliers = ["Gulf Motors", "gulf motors", "Gulf Motors", "Gulf Motors 2", "Gulf Motors"]
    ids = List.filled_by(5, at => register(declaration(0, 30 + at, supplier: suppliers[at])))
    expect ids_at("/declarations") == ids.reversed()
    expect ids_at("/declarations", "supplier=Gulf%20Motors") == [ids[4], ids[2], ids[0]]
    for other in ["", "Gulf", "x".repeat(4_000)] {
      expect ids_at("/declarations", "supplier={other}").is_empty()
    }
  })
}

test "a declaration needs a supplier, days, and 1 to 200 different part numbers" {
  with_server(() => {
    numbers = List.filled_by(201, number => "M-{number}")
    for body in [
      declaration(0, 30, part_numbers: []),
      declaration(0, 30, part_numbers: ["M-1", "M-2", "M-1"]),
      declaration(0, 30, part_numbers: numbers),
      declaration(0, 30, part_numbers: [""]),
      declaration(0, 30, part_numbers: [" \u{a0}"]),
      declaration(0, 30, part_numbers: ["M\t1"]),
      declaration(0, 30, part_numbers: ["M".repeat(65)]),
      declaration(0, 30, supplier: " "),
      declaration(0, 30, supplier: "G".repeat(201)),
      declaration(0, 30, origin: "ae"),
      declaration(1, 0),
    ] {
      refused = send_declaration(body)
      expect refused.status() == 400 and refused.text_at("error") == "bad_request"
    }

    expect ids_at("/declarations").is_empty()
    _ = register(declaration(0, 0, part_numbers: copy numbers[..200]))
  })
}

test "only a specialist withdraws a declaration, and the first withdrawal stands" {
  with_server(() => {
    entered = send_declaration(declaration(), key: "renewal")
    id = entered.text_at("id")
    expect send_withdrawal(id, by: clerk()).status() == 403
    for reason in ["", "r".repeat(201)] {
      expect send_withdrawal(id, reason).status() == 400
      expect send_withdrawal("unknown", reason).status() == 404
    }

    expect send_withdrawal("unknown").status() == 404
    expect clerk().get("/declarations/{id}").body == entered.body

    first = send_withdrawal(id)
    expect first.status() == 200 and first.is_time_near("withdrawal.at", 0s)
    expect first.text_at("withdrawal.by") == "sara"
    expect first.text_at("withdrawal.reason") == "Wrong origin"
    expect first.body.replace(first.json_at("withdrawal"), "null") == entered.body

    crash_and_restart()
    again = send_withdrawal(id, "r".repeat(200))
    expect again.status() == 200 and again.body == first.body
    expect clerk().get("/declarations/{id}").body == first.body
    for filter in ["", "supplier=Gulf+Motors"] {
      expect clerk().get("/declarations?{filter}").json_at("items.0") == first.body
    }

    expect_repeat(send_declaration(declaration(), key: "renewal"), entered)
  })
}

test "withdrawals that race all get the one that was saved" {
  with_server(() => {
    id = register(declaration())
    replies = simulate(only: [], () => {
      tasks.map_index(3, number => send_withdrawal(id, "Reason {number}"))
    })

    for reply in replies { expect reply.body == clerk().get("/declarations/{id}").body }
  })
}

test "a declaration conflicts just if it gives a supplier's part another origin on some day" {
  with_server(() => {
    first = register(declaration(0, 30, part_numbers: ["M-1", "M-2"]))
    for (first_day, last_day) in [(-5, 0), (30, 35), (10, 10), (-5, 35)] {
      body = declaration(first_day, last_day, "CN", part_numbers: ["M-3", "M-2"])
      expect_clash(send_declaration(body), "conflicts", [first])
    }

    expect ids_at("/declarations") == [first]
    for body in [
      declaration(-5, -1, "CN"),
      declaration(31, 35, "CN"),
      declaration(0, 29),
      declaration(0, 30, "CN", supplier: "gulf motors"),
      declaration(0, 30, "IN", part_numbers: ["M-3", "M-", "M-10", "m-1"]),
    ] {
      _ = register(body)
    }

    withdraw(first)
    _ = register(declaration(0, 30, "CN", part_numbers: ["M-2"]))
    expect send_declaration(declaration(0, 30, "CN")).status() == 409
  })
}

test "of conflicting declarations that race, one is registered" {
  with_server(() => {
    replies = simulate(only: [], () => tasks.map_index(3, number => {
      send_declaration(declaration(0, 30, ["AE", "CN", "IN"][number]))
    }))

    expect replies.map(reply => reply.status()).sorted() == [201, 409, 409]
    expect ids_at("/declarations").size == 1
  })
}

test "a declaration can't be registered twice, even by requests that race" {
  set_time_limit(5m)
  with_server(() => {
    first = register(declaration())
    for client in [clerk(), specialist()] {
      expect_clash(send_declaration(declaration(), by: client), "repeats", [first])
    }

    both = declaration(part_numbers: ["M-2", "M-1"])
    expect_clash(send_declaration(both), "repeats", [first])
    _ = register(declaration(part_numbers: ["M-2"]))
    _ = register(declaration(last_day: 31))

    replies = simulate(only: [], () => {
      tasks.map_index(20, _ => send_declaration(declaration(part_numbers: ["M-3"])))
    })

    ids = ids_at("/declarations")
    expect ids.size == 4 and replies.count(reply => reply.status() == 201) == 1
    for reply in replies {
      if reply.status() != 201 { expect_clash(reply, "repeats", [ids[0]]) }
    }
  })
}

test "only a specialist can bring back a withdrawn declaration" {
  with_server(() => {
    set_up_india()
    first = send_declaration(declaration(), key: "renewal")
    withdraw(first.text_at("id"))
    for has_crashed in [false, true] {
      if has_crashed { crash_and_restart() }
      expect_repeat(send_declaration(declaration(), key: "renewal"), first)
      again = send_declaration(declaration(), key: "again-{has_crashed}")
      expect_clash(again, "repeats", [first.text_at("id")])
      expect_quote(submit(bought_fan(100, source: source())), "not_originating", "20.00")
    }

    restored = send_declaration(declaration(), by: specialist())
    expect restored.status() == 201
    expect_quote(submit(bought_fan(100, source: source())), "qualifies", "0.00")
    for client in [clerk(), specialist()] {
      expect_clash(send_declaration(declaration(), by: client), "repeats", [restored.text_at("id")])
    }

    withdraw(restored.text_at("id"))
    corrected = register(declaration(origin: "CN"))
    for client in [clerk(), specialist()] {
      expect_clash(send_declaration(declaration(), by: client), "conflicts", [corrected])
    }
  })
}

test "of specialists who race to bring back a declaration, one does" {
  with_server(() => {
    withdraw(register(declaration()))
    replies = simulate(only: [], () => {
      tasks.map_index(3, _ => send_declaration(declaration(), by: specialist()))
    })

    expect replies.map(reply => reply.status()).sorted() == [201, 409, 409]
    expect ids_at("/declarations").size == 2
  })
}

test "whichever part number it's under, a conflict comes first, and then a repeat that stands" {
  numbers = each(["M-1", "M-2", "M-3"], ["M-3", "M-2", "M-1"])
  with_server(() => {
    withdraw(register(declaration(part_numbers: ["M-1"])))
    standing = register(declaration(part_numbers: ["M-2"]))
    body = declaration(part_numbers: numbers.map(number => copy number))
    for client in [clerk(), specialist()] {
      expect_clash(send_declaration(body, by: client), "repeats", [standing])
    }

    rival = register(declaration(origin: "CN", part_numbers: ["M-3"]))
    expect_clash(send_declaration(body), "conflicts", [rival])
  })
}
