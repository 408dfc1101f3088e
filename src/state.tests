// These tests break each rule in `State.rules` on purpose. The routes never do, so nothing else
// would notice if a rule were weakened or removed.
import ./access { clerk_role, specialist_role }
import ./duty { Duty }
import ./samples

fn is_allowed(role: Int, make_edit: fn(edit State)) -> Bool {
  var before = State {}
  add_agreement(edit before, 0)
  add_ruling(edit before, "first")
  before.register.add("first", samples.entry("AE", 0, 30))
  before.register.add("withdrawn", samples.entry("AE", 0, 30))
  withdraw(edit before, "withdrawn", "wrong")
  var after = copy before, tx = saved_state.fake_tx("ann", Moment.epoch(), role)
  make_edit(edit after)
  saved_state.run_rules(before, after, edit tx)
  tx.broken_rule is none
}

fn add_agreement(edit state: State, number: Int) {
  state.agreements.put("{number}", Agreement { name: "India", destinations: ["IN"] })
}

test "only specialists change agreements" {
  role = each(clerk_role, specialist_role)
  expected = role == specialist_role
  expect is_allowed(role, state => add_agreement(edit state, 1)) == expected
  expect is_allowed(role, state => state.agreements.remove("0")) == expected
}

test "there are at most 100 agreements" {
  expect is_allowed(specialist_role, state => for i in 1..100 { add_agreement(edit state, i) })
  expect not is_allowed(specialist_role, state => for i in 1..101 { add_agreement(edit state, i) })
}

fn add_rule(edit state: State, agreement: Str) {
  state.origin_rules.put((agreement, "85"), Rule { code_change: :heading, rate: 0 })
}

test "only specialists change rules" {
  role = each(clerk_role, specialist_role)
  expect is_allowed(role, state => add_rule(edit state, "0")) == (role == specialist_role)
}

test "every rule belongs to an agreement" {
  expect not is_allowed(specialist_role, state => add_rule(edit state, "1"))
  expect not is_allowed(specialist_role, state => {
    add_rule(edit state, "0")
    state.agreements.remove("0")
  })
}

test "only specialists change standard rates" {
  role = each(clerk_role, specialist_role)
  expect is_allowed(role, state => state.tariffs.put(("IN", "84"), 20)) == (role == specialist_role)
}

fn add_ruling(edit state: State, id: Str) {
  free = Duty { rate: 0, amount: 0 }
  summary = Summary {
    submitted_by: "carl",
    submitted_at: Moment.epoch(),
    judged_on: ruling.date_in_dubai(Moment.epoch()),
    product_id: "saw",
    product_code: "820210",
    destination: "IN",
    customs_value: 1,
    standard_duty: free,
    duty: free,
    agreement: none,
  }

  state.summaries.insert(id, summary)
  product = samples.undeclared("saw", "820210", 1)
  state.products.insert(id, product)
  state.evidence.insert(id, Evidence { declarations_used: [], evidence_until: none })
  shipment = duty.Shipment { product, destination: "IN", standard_rate: 0 }
  state.verdicts.insert((id, "india"), duty.verdict(shipment, samples.india([])))
}

test "nobody can change or remove a ruling" {
  role = each(clerk_role, specialist_role)
  expect is_allowed(role, state => add_ruling(edit state, "second"))
  expect not is_allowed(role, state => state.summaries.remove("first"))
  expect not is_allowed(role, state => state.products.remove("first"))
  expect not is_allowed(role, state => state.evidence.remove("first"))
  expect not is_allowed(role, state => state.verdicts.remove(("first", "india")))
  expect not is_allowed(role, state => {
    state.verdicts.insert(("first", "gulf"), state.verdicts.all().values()[0])
  })

  expect not is_allowed(role, state => {
    _ = state.summaries.update("first", summary => { summary.agreement = "0" })
  })
}

test "a ruling can't be saved without its parts list" {
  expect not is_allowed(clerk_role, state => {
    add_ruling(edit state, "second")
    state.products.remove("second")
  })
}

test "anyone can add a declaration, and nobody can change or remove one" {
  role = each(clerk_role, specialist_role)
  expect is_allowed(role, state => state.register.add("second", samples.entry("AE", 0, 60)))
  expect not is_allowed(role, state => state.register.entries.remove("first"))
  expect not is_allowed(
    role,
    state => state.register.by_source.remove(("Gulf Motors", "M-1", "first")),
  )
  expect not is_allowed(role, state => {
    state.register.entries.put("first", samples.entry("AE", 0, 60))
  })
}

fn withdraw(edit state: State, id: Str, reason: register.WithdrawalReason) {
  state.register.withdrawals.put(id, register.Withdrawal { by: "ann", at: Moment.epoch(), reason })
}

test "only specialists withdraw a declaration, and nobody can undo or reword that" {
  role = each(clerk_role, specialist_role)
  expect is_allowed(role, state => withdraw(edit state, "first", "wrong"))
    == (role == specialist_role)
  expect not is_allowed(role, state => withdraw(edit state, "withdrawn", "forged"))
  expect not is_allowed(role, state => state.register.withdrawals.remove("withdrawn"))
}

test "a new ruling can't be saved without its evidence" {
  expect not is_allowed(clerk_role, state => {
    add_ruling(edit state, "second")
    state.evidence.remove("second")
  })
}

test "a new ruling can't use a withdrawn declaration" {
  declaration = each("first", "withdrawn")
  used = evidence.Use { item: "saw", declaration, origin: "AE" }
  is_saved = is_allowed(clerk_role, state => {
    add_ruling(edit state, "second")
    state.evidence.put("second", Evidence { declarations_used: [used], evidence_until: none })
  })

  expect is_saved == (declaration == "first")
}
