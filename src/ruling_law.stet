// What a ruling has to say, given what's stored. It's never run: `deciding.decide` is proved to
// agree with it. Keep the two apart, so that one slip can't change both.
import time { Date }
import ./codes { Code }
import ./duty { Shipment, Verdict }
import ./duty_law
import ./evidence { Evidence }
import ./evidence_law
import ./explain_law
import ./law
import ./origin { Terms }
import ./parts { Item }
import ./ruling { Summary }
import ./sourcing { Answers }
import ./state { State }
import ./trade { Agreement, Country, Rate }

pub spec fn has_standard_rate(state: State, destination: Country, code: Code) -> Bool {
  any size in 1..=code.size { state.tariffs.row((destination, code[..size])) is not none }
}

// It's stored for this destination, and no rate there matches more of the code.
pub spec fn is_standard_rate(rate: Rate, state: State, destination: Country, code: Code) -> Bool {
  any size in 1..=code.size {
    state.tariffs.row((destination, code[..size])) == rate
      and every longer in size + 1..=code.size {
        state.tariffs.row((destination, code[..longer])) is none
      }
  }
}

pub spec fn terms_of(
  state: State,
  answers: Frozen<Answers>,
  id: Text,
  agreement: Agreement,
  today: Date,
) -> Terms {
  Terms { id, agreement, rules: state.origin_rules, answers, today }
}

// There's one for each stored agreement, in order of their ids.
pub spec fn are_the_verdicts(
  verdicts: [Verdict],
  shipment: Shipment,
  state: State,
  answers: Frozen<Answers>,
  today: Date,
) -> Bool {
  stored = state.agreements.entries()
  verdicts.size == stored.size and every at, (id, agreement) in stored {
    terms = terms_of(state, answers, id, agreement, today)
    duty_law.is_priced_right(verdicts[at], shipment, terms)
      and explain_law.is_explained_right(verdicts[at], shipment.product, terms)
  }
}

// This is none if no such agreement is stored.
spec fn rate_earned_under(
  id: Text,
  shipment: Shipment,
  state: State,
  answers: Frozen<Answers>,
  today: Date,
) -> Rate? {
  agreement = state.agreements.row(id) else return none
  duty_law.earned_rate(shipment, terms_of(state, answers, id, agreement, today))
}

// The duty is the standard one, unless the ruling names an agreement under which it was earned.
pub spec fn quote_is_earned(
  summary: Summary,
  shipment: Shipment,
  state: State,
  answers: Frozen<Answers>,
) -> Bool {
  if summary.agreement is some(named) {
    rate_earned_under(named, shipment, state, answers, summary.judged_on) is some(rate)
      and duty_law.charges(summary.duty, rate, shipment.product)
  } else {
    summary.duty == summary.standard_duty
  }
}

// No agreement gives less, and of those that give the same, the one named sorts first.
pub spec fn quote_is_lowest(
  summary: Summary,
  shipment: Shipment,
  state: State,
  answers: Frozen<Answers>,
) -> Bool {
  every id: Text {
    if rate_earned_under(id, shipment, state, answers, summary.judged_on) is some(rate) {
      summary.agreement is some(named)
        and (summary.duty.rate < rate or (summary.duty.rate == rate and named <= id))
    }
  }
}

// Adding or raising tolerances, in any rules of any agreements, never raises the duty that's
// quoted.
pub proof fn more_tolerance_never_costs_more(
  earlier: Summary,
  later: Summary,
  shipment: Shipment,
  before: State,
  after: State,
  answers: Frozen<Answers>,
) {
  require identical(after.agreements, before.agreements), later.judged_on == earlier.judged_on
  require every key: (Text, Text) {
    law.is_as_tolerant(after.origin_rules.row(key), before.origin_rules.row(key))
  }

  // `deciding.decide` claims these of every ruling.
  require duty_law.charges(earlier.standard_duty, shipment.standard_rate, shipment.product)
  require duty_law.charges(later.standard_duty, shipment.standard_rate, shipment.product)
  require quote_is_earned(earlier, shipment, before, answers)
  require quote_is_earned(later, shipment, after, answers)
  require quote_is_lowest(later, shipment, after, answers)

  claim later.duty.rate <= earlier.duty.rate and later.duty.amount <= earlier.duty.amount

  if earlier.agreement is some(id) and before.agreements.row(id) is some(agreement) {
    strict = terms_of(before, answers, id, agreement, earlier.judged_on)
    lenient = terms_of(after, answers, id, agreement, earlier.judged_on)
    law.more_tolerance_keeps_origin(shipment.product, strict, lenient)
    law.the_same_rule_governs(shipment.product.code(), strict, lenient)
  }
}

// What's local is decided by the agreement that the ruling names.
pub spec fn is_its_evidence(
  given: Evidence,
  summary: Summary,
  product: Item,
  state: State,
  answers: Frozen<Answers>,
) -> Bool {
  agreement = if summary.agreement is some(named) { state.agreements.row(named) } else { none }
  evidence_law.is_the_evidence(given, product, answers.value, agreement, summary.judged_on)
}
