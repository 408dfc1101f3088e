// Decides a ruling on a parts list, from what's stored. Nothing here saves or sends it.
import time { Date }
import ./duty { Shipment, Verdict }
import ./duty_law
import ./evidence
import ./list_law
import ./origin { Terms }
import ./register_law
import ./ruling { Decision, Submission, Summary }
import ./ruling_law
import ./sourcing { Answers }
import ./state { State }
import ./trade { Rate }
import ./vetting

// Looks up a list's standard rate and its declarations, and decides by those.
pub fn consider(state: State, submission: Submission, clerk: Str, now: Moment) -> Decision {
  claim succeeds
    == (not list_law.has_short_code(state, submission.destination, submission.product)
      and ruling_law.has_standard_rate(state, submission.destination, submission.product.code()))
  claim if succeeds {
    every used in result.evidence.declarations_used {
      state.register.withdrawals.row(used.declaration) is none
    }
  }

  standard_rate = vetting.check_against_stored(state, submission.destination, submission.product)
  today = ruling.date_in_dubai(now)
  answers = Frozen.of(sourcing.look_up_all(state.register, submission.product, today))
  decide(state, submission, standard_rate, answers, clerk, now)
}

pub fn decide(
  state: State,
  submission: Submission,
  standard_rate: Rate,
  answers: Frozen<Answers>,
  clerk: Str,
  now: Moment,
) -> Decision {
  proved require ruling_law.is_standard_rate(
    standard_rate,
    state,
    submission.destination,
    submission.product.code(),
  )
  proved require register_law.are_the_answers(
    answers.value,
    state.register,
    submission.product,
    ruling.date_in_dubai(now),
  )

  spec given = result.summary
  spec shipped = shipment_of(submission, given)
  claim given.submitted_by == clerk
    and given.submitted_at == now
    and given.judged_on == ruling.date_in_dubai(now)
    and given.product_id == submission.product.id()
    and given.product_code == submission.product.code()
    and given.destination == submission.destination
    and given.customs_value.units == duty_law.value_in_fils(submission.product)

  spec rate = given.standard_duty.rate
  claim ruling_law.is_standard_rate(rate, state, submission.destination, submission.product.code())
  claim duty_law.charges(given.standard_duty, rate, submission.product)

  claim ruling_law.are_the_verdicts(result.verdicts, shipped, state, answers, given.judged_on)
  claim ruling_law.quote_is_earned(given, shipped, state, answers)
  claim ruling_law.quote_is_lowest(given, shipped, state, answers)
  claim ruling_law.is_its_evidence(result.evidence, given, submission.product, state, answers)

  // Whatever specialists have entered, we never pay more than the standard duty, or less than none.
  claim 0 <= given.duty.amount <= given.standard_duty.amount

  Submission { destination, product } = submission
  today = ruling.date_in_dubai(now)
  shipment = Shipment { product, destination, standard_rate }
  verdicts = verdicts_on(shipment, state, answers, today)
  customs_value = product.customs_value()
  standard_duty = duty.at_rate(standard_rate, customs_value)
  best = duty.best(verdicts)
  summary = Summary {
    submitted_by: clerk,
    submitted_at: now,
    judged_on: today,
    product_id: product.id(),
    product_code: product.code(),
    destination,
    customs_value,
    standard_duty,
    duty: best?.duty else standard_duty,
    agreement: best?.agreement,
  }

  agreement = if summary.agreement is some(named) { state.agreements.get(named) } else { none }
  Decision {
    summary,
    verdicts,
    evidence: evidence.gather(product, answers.value, agreement, today),
  }
}

fn verdicts_on(
  shipment: Shipment,
  state: State,
  answers: Frozen<Answers>,
  today: Date,
) -> List<Verdict> {
  claim ruling_law.are_the_verdicts(result, shipment, state, answers, today)

  state.agreements.all().to_list().map(((id, agreement)) => {
    duty.verdict(shipment, Terms { id, agreement, rules: copy state.origin_rules, answers, today })
  })
}

spec fn shipment_of(submission: Submission, given: Summary) -> Shipment {
  Shipment {
    product: submission.product,
    destination: submission.destination,
    standard_rate: given.standard_duty.rate,
  }
}
