// The routes by which clerks submit a parts list and read its ruling.
import error
import format { Flat }
import json { Json }
import time { Date }
import server/http { Request, Response, SignedIn }
import server/verbs { Verbs }
import ./duty { Shipment, Verdict }
import ./duty_law
import ./evidence { Evidence, Use }
import ./list_law
import ./origin { Terms }
import ./paging { Page, Wanted }
import ./parts { Item }
import ./register_law
import ./retries
import ./ruling { Summary }
import ./ruling_law
import ./sourcing { Answers }
import ./state { State, database }
import ./trade { Country, Rate }
import ./vetting

pub fn add_routes(edit router: http.Router<Text>) {
  router.read("GET /rulings", list)
  router.read("GET /declarations/:id/rulings", list_using)

  // The largest list, under the most agreements, makes a ruling of over 70 MB. Saving and sending
  // that takes about 350 MB.
  large = http.Options { max_body: 2_000_000, cpu: 5s, memory: 512 << 20 }
  router.with(large, group => {
    group.read("GET /rulings/:id", show)

    // allow(mass-assignment): A clerk sets every field of a parts list.
    group.write("POST /rulings", submit)
  })
}

data Submission is Json { destination: Country, product: Item }

// A ruling that's older than the register has no evidence.
data Ruling {
  id: Text,
  summary: Summary,
  verdicts: List<Verdict>,
  evidence: Evidence?,
  product: Item,
}

fn submit(caller: SignedIn<Text>, request: Request, submission: Submission) -> Response {
  claim before decide(_, judged, _, _, clerk, _) {
    judged == submission
      and clerk == caller.id
      and vetting.check_before_key(judged.product) returned _
  }

  // What's saved and sent is what was decided.
  claim before save(_, _, summary, verdicts, grounds, saved) {
    decide returned (summary, verdicts, grounds) and saved == submission.product
  }

  // A new ruling is sent with the id under which it was saved. Only a retry's is read back.
  claim before respond(_, given) {
    (given.evidence is some(grounds)
        and save(_, given.id, given.summary, given.verdicts, grounds, given.product) returned _)
      or load(_, given.id) returned given
  }

  product = submission.product
  vetting.check_before_key(product)

  // The list is judged by the rules as they stand now, outside the write so that nobody waits.
  now = Clock.now()
  decision = database.read(request, state => consider(state, submission, caller.id, now))
  retries.create_once(
    request,
    caller,
    (state, _, id) => {
      vetting.check_after_key(submission.destination, product)

      // A declaration may have been withdrawn while the list was being judged. None can be now.
      if decision is :ruled(_, _, grounds) and grounds.has_withdrawn(state.register) {
        afresh = consider(state, submission, caller.id, now)
        return conclude(edit state, id, afresh, submission)
      }

      conclude(edit state, id, decision, submission)
    },
    (state, id) => respond(201, load(state, id)),
  )
}

// Saves a ruling and returns its reply, or fails with the refusal.
fn conclude(edit state: State, id: Str, decision: Decision, submission: Submission) -> Response {
  // The destination that's saved is the one that was checked.
  require if decision is :ruled(summary, _, _) { summary.destination == submission.destination }

  product = submission.product
  match decision {
    :refused(refusal) => fail refusal
    :ruled(summary, verdicts, grounds) => {
      // A longer code may have been stored while the list was being judged.
      vetting.check_codes(state, summary.destination, product)
      save(edit state, id, summary, verdicts, grounds, product)
      respond(201, Ruling { id, summary, verdicts, evidence: grounds, product })
    }
  }
}

fn save(
  edit state: State,
  id: Str,
  summary: Summary,
  verdicts: [Verdict],
  grounds: Evidence,
  product: Item,
) {
  claim state.summaries.row(id) == summary and state.products.row(id) == product
  claim state.evidence.row(id) == grounds
  claim every verdict in verdicts { state.verdicts.row((id, verdict.agreement)) == verdict }

  state.summaries.insert(id, summary)
  state.products.insert(id, product)
  state.evidence.insert(id, grounds)
  for verdict in verdicts { state.verdicts.insert((id, verdict.agreement), verdict) }
}

type Decision = ruled(Summary, List<Verdict>, Evidence) | refused(error.Error)

fn consider(state: State, submission: Submission, clerk: Str, now: Moment) -> Decision {
  claim (result is :ruled(_, _, _))
    == (not list_law.has_short_code(state, submission.destination, submission.product)
      and ruling_law.has_standard_rate(state, submission.destination, submission.product.code()))
  claim if result is :ruled(_, _, grounds) {
    every used in grounds.declarations_used {
      state.register.withdrawals.row(used.declaration) is none
    }
  }

  standard_rate = vetting.check_against_stored(
    state, submission.destination, submission.product,
  ) catch refusal {
    return :refused(refusal)
  }

  today = ruling.date_in_dubai(now)
  answers = Frozen.of(sourcing.look_up_all(state.register, submission.product, today))
  (summary, verdicts, grounds) = decide(state, submission, standard_rate, answers, clerk, now)
  :ruled(summary, verdicts, grounds)
}

fn decide(
  state: State,
  submission: Submission,
  standard_rate: Rate,
  answers: Frozen<Answers>,
  clerk: Str,
  now: Moment,
) -> (Summary, List<Verdict>, Evidence) {
  proved require ruling_law.is_standard_rate(
    standard_rate,
    state,
    submission.destination,
    submission.product.code(),
  )
  proved require register_law.are_the_answers(
    answers.value,
    state.register,
    submission.product,
    ruling.date_in_dubai(now),
  )

  claim if result is (given, _, _) {
    given.submitted_by == clerk
      and given.submitted_at == now
      and given.judged_on == ruling.date_in_dubai(now)
      and given.product_id == submission.product.id()
      and given.product_code == submission.product.code()
      and given.destination == submission.destination
      and given.customs_value.units == duty_law.value_in_fils(submission.product)
  }

  claim if result is (given, _, _) {
    rate = given.standard_duty.rate
    ruling_law.is_standard_rate(rate, state, submission.destination, submission.product.code())
      and duty_law.charges(given.standard_duty, rate, submission.product)
  }

  claim if result is (given, its_verdicts, _) {
    ruling_law.are_the_verdicts(
      its_verdicts,
      shipment_of(submission, given),
      state,
      answers,
      given.judged_on,
    )
  }

  claim if result is (given, _, _) {
    ruling_law.quote_is_earned(given, shipment_of(submission, given), state, answers)
  }

  claim if result is (given, _, _) {
    ruling_law.quote_is_lowest(given, shipment_of(submission, given), state, answers)
  }

  claim if result is (given, _, its_evidence) {
    ruling_law.is_its_evidence(its_evidence, given, submission.product, state, answers)
  }

  // Whatever specialists have entered, we never pay more than the standard duty, or less than none.
  claim if result is (given, _, _) { 0 <= given.duty.amount <= given.standard_duty.amount }

  Submission { destination, product } = submission
  today = ruling.date_in_dubai(now)
  shipment = Shipment { product, destination, standard_rate }
  verdicts = verdicts_on(shipment, state, answers, today)
  customs_value = product.customs_value()
  standard_duty = duty.at_rate(standard_rate, customs_value)
  best = duty.best(verdicts)
  summary = Summary {
    submitted_by: clerk,
    submitted_at: now,
    judged_on: today,
    product_id: product.id(),
    product_code: product.code(),
    destination,
    customs_value,
    standard_duty,
    duty: best?.duty else standard_duty,
    agreement: best?.agreement,
  }

  agreement = if summary.agreement is some(named) { state.agreements.get(named) } else { none }
  (summary, verdicts, evidence.gather(product, answers.value, agreement, today))
}

fn verdicts_on(
  shipment: Shipment,
  state: State,
  answers: Frozen<Answers>,
  today: Date,
) -> List<Verdict> {
  claim ruling_law.are_the_verdicts(result, shipment, state, answers, today)

  state.agreements.all().to_list().map(((id, agreement)) => {
    duty.verdict(shipment, Terms { id, agreement, rules: copy state.origin_rules, answers, today })
  })
}

spec fn shipment_of(submission: Submission, given: Summary) -> Shipment {
  Shipment {
    product: submission.product,
    destination: submission.destination,
    standard_rate: given.standard_duty.rate,
  }
}

fn show(_: SignedIn<Text>, request: Request, id: Str) -> Response {
  database.read(request, state => respond(200, load(state, id)))
}

fn load(state: State, id: Str) -> Ruling {
  summary = error.found(state.summaries.get(id))
  product = state.products.get(id) else panic("a ruling is saved in one change")
  verdicts = state.verdicts.all().under(id).values()
  Ruling { id, summary, verdicts, evidence: state.evidence.get(id), product }
}

// A field that's none is left out, and one that's `some(none)` is null.
data SentRuling is Json {
  id: Text,
  summary: Flat<Summary>,
  declarations_used: List<Use>?,
  evidence_until: Date??,
  verdicts: List<Verdict>,
  product: Item,
}

fn respond(status: u16, take given: Ruling) -> Response {
  claim before json.encode_deep<SentRuling>(written) {
    written.id == given.id
      and written.summary.value == given.summary
      and written.verdicts == given.verdicts
      and written.product == given.product
      and if given.evidence is some(its) {
        written.declarations_used == its.declarations_used
          and written.evidence_until == some(its.evidence_until)
      } else {
        written.declarations_used is none and written.evidence_until is none
      }
  }

  Ruling { id, summary, verdicts, evidence: grounds, product } = take given
  sent = SentRuling {
    id,
    summary: Flat(summary),
    declarations_used: grounds?.declarations_used,
    evidence_until: if grounds is some(found) { some(found.evidence_until) } else { none },
    verdicts,
    product,
  }

  body = json.encode_deep(sent) catch _ { panic("a valid parts list isn't too deep to write") }
  http.json(status, body)
}

data ListedRuling is Json { id: Text, summary: Flat<Summary> }

// The newest comes first.
fn list(_: SignedIn<Text>, request: Request, wanted: Wanted) -> Page<ListedRuling> {
  database.read(request, state => {
    page = state.summaries.all().reversed().page(wanted.from, wanted.limit, (id, summary) => {
      ListedRuling { id, summary: Flat(summary) }
    })

    Page { items: page.items, next: page.next }
  })
}

// Lists the rulings that used a declaration, as `list` does.
fn list_using(_: SignedIn<Text>, request: Request, id: Str, wanted: Wanted) -> Page<ListedRuling> {
  database.read(request, state => {
    if not state.register.entries.has(id) { fail error.not_found() }
    rows = state.evidence.all_with_key(it => it.declaration, id)
    page = rows.reversed().page(wanted.from, wanted.limit, (ruling_id, _) => {
      summary = state.summaries.get(ruling_id) else panic("a ruling is saved in one change")
      ListedRuling { id: ruling_id, summary: Flat(summary) }
    })

    Page { items: page.items, next: page.next }
  })
}
