// This compares the server's register with a plain model. Keep the model apart from the code.
import server/scenarios { wait }
import ../main { with_server }
import ../trade { Country }
import ./helpers {
  clerk, crash_and_restart, declaration, expect_clash, expect_evidence, expect_motor_blocks, fan,
  fan_part, fan_with_sourced_motor, ids_at, india, motor, send_declaration, set_up_india, source,
  specialist, submit, typed, withdraw,
}

with scenarios

// There are few of each, so that declarations overlap, tie and conflict.
type NearDay = Int where -2 <= it <= 2
type Span = Int where 0 <= it <= 3
type Age = Int where 0 <= it <= 3
type Land = ae | india | china
type Numbers = first | second | both

data Filing { numbers: Numbers, land: Land, first_day: NearDay, span: Span, is_by_specialist: Bool }

// To refile is to send an earlier filing's origin and days again.
type RegisterStep =
  | file(Filing)
  | refile(Age, Numbers, is_by_specialist: Bool)
  | withdraw(Age)
  | next_day
  | crash

type RegisterSteps = List<RegisterStep> where it.size <= 12

data Filed {
  id: Text,
  filing: Filing,
  numbers: List<Text>,
  origin: Country,
  days: List<Int>,
  is_withdrawn: Bool = false,
  rulings: List<Text> = [],
}

fn Filed.last_day(self) -> Int { @days[@days.size - 1] }

data RegisterModel { filed: List<Filed> = [], today: Int = 0 }

// Takes a step in both the server and the model.
fn RegisterModel.apply(edit self, step: RegisterStep) {
  match step {
    :file(filing) => @file(filing)
    :refile(age, numbers, is_by_specialist) => if age < @filed.size {
      @file(Filing { ..@filed[@filed.size - 1 - age].filing, numbers, is_by_specialist })
    }
    :withdraw(age) => if age < @filed.size {
      edit chosen = @filed[@filed.size - 1 - age]
      withdraw(chosen.id)
      chosen.is_withdrawn = true
    }
    :next_day => {
      wait(24h)
      @today += 1
    }
    :crash => crash_and_restart()
  }
}

fn RegisterModel.file(edit self, filing: Filing) {
  numbers: List<Text> = match filing.numbers {
    :first => ["M-1"]
    :second => ["M-2"]
    :both => ["M-2", "M-1"]
  }

  origin: Country = match filing.land {
    :ae => "AE"
    :india => "IN"
    :china => "CN"
  }

  days = List.filled_by(filing.span + 1, at => filing.first_day + at)
  body = declaration(days[0], days[filing.span], origin, part_numbers: numbers)
  sender = if filing.is_by_specialist { specialist() } else { clerk() }
  reply = send_declaration(body, by: sender)
  rivals = @filed.filter(other => {
    not other.is_withdrawn
      and other.origin != origin
      and other.numbers.any(number => numbers.has(number))
      and other.days.any(shared_day => days.has(shared_day))
  })

  repeated = @filed.filter(other => {
    other.origin == origin
      and other.days == days
      and other.numbers.any(number => numbers.has(number))
  })

  standing = repeated.filter(other => not other.is_withdrawn)
  if not rivals.is_empty() {
    expect_clash(reply, "conflicts", rivals.map(other => other.id))
  } else if not standing.is_empty() {
    expect_clash(reply, "repeats", standing.map(other => other.id))
  } else if not repeated.is_empty() and not filing.is_by_specialist {
    expect_clash(reply, "repeats", repeated.map(other => other.id))
  } else {
    expect reply.status() == 201
    @filed.push(Filed { id: reply.text_at("id"), filing, numbers, origin, days })
  }
}

fn RegisterModel.reason_for(self, number: Text) -> Str {
  own = @filed.filter(one => one.numbers.has(number))
  standing = own.filter(one => not one.is_withdrawn)
  if own.any(one => one.is_withdrawn and one.days.has(@today)) { return "declaration_withdrawn" }
  if standing.any(one => one.last_day() < @today) { return "declaration_expired" }
  if standing.is_empty() { "no_declaration" } else { "declaration_not_yet_valid" }
}

fn RegisterModel.check_ruling(edit self, number: Text) {
  ruling = submit(fan_with_sourced_motor(source(part_number: number)))
  var best: Size? = none
  for at, one in @filed {
    if one.is_withdrawn or not one.numbers.has(number) or not one.days.has(@today) { continue }
    if best is some(earlier) and @filed[earlier].last_day() >= one.last_day() { continue }
    best = at
  }

  at = best else {
    expect_motor_blocks(ruling, @reason_for(number))
    return expect_evidence(ruling, [], none)
  }

  edit used = @filed[at]
  used.rulings.insert(0, ruling.text_at("id"))
  expect_evidence(
    ruling,
    [("motor", used.id, used.origin)],
    if used.origin == "CN" { none } else { used.last_day() },
  )

  declared = typed(used.origin, first_day: used.days[0], last_day: used.last_day())
  as_typed = submit(fan(10, [motor(40, declared), fan_part("blades", 50)]))
  for field in ["verdicts", "duty", "agreement", "evidence_until"] {
    expect ruling.json_at(field) == as_typed.json_at(field)
  }

  expect as_typed.json_at("declarations_used") == "[]"
}

test "whatever is registered and withdrawn, a part uses what a plain model does, as if it were typed" (
  steps: RegisterSteps,
) {
  set_time_limit(5m)
  with_server(() => {
    set_up_india()
    var model = RegisterModel {}
    for step in steps {
      model.apply(step)
      for number in ["M-1", "M-2"] { model.check_ruling(number) }
    }

    expect ids_at("/declarations") == model.filed.map(one => one.id).reversed()
    for one in model.filed {
      expect ids_at("/declarations/{one.id}/rulings") == one.rulings
    }
  })
}
