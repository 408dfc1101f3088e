// The routes by which clerks submit a parts list and read its ruling.
import error
import format { Flat }
import json { Json }
import server/http { Request, Response, SignedIn }
import server/verbs { Verbs }
import ./codes
import ./duty { Shipment, Verdict }
import ./origin { Terms }
import ./paging { Page, Wanted }
import ./parts { Item, max_items, max_levels }
import ./ruling { Summary }
import ./state { State, database }
import ./trade { Country }

pub fn add_routes(edit router: http.Router<Text>) {
  router.read("GET /rulings", list)

  // The largest list, under the most agreements, makes a ruling of over 50 MB.
  large = http.Options { max_body: 2_000_000, cpu: 5s }
  router.with(large, group => {
    group.read("GET /rulings/:id", show)

    // allow(mass-assignment): A clerk sets every field of a parts list.
    group.write("POST /rulings", submit)
  })
}

data Submission is Json { destination: Country, product: Item }
data Ruling is Json { id: Text, summary: Flat<Summary>, verdicts: List<Verdict>, product: Item }

fn submit(caller: SignedIn<Text>, request: Request, submission: Submission) -> Response {
  parts.validate(submission.product) catch invalid { fail refusal_of(invalid) }

  // The list is judged by the rules as they stand now, outside the write so that nobody waits.
  now = Clock.now()
  decision = database.read(request, state => decide(state, submission, caller.id, now))
  database.write(request, caller, (state, tx) => {
    // This is refused in here, so that a retry still gets its ruling after a rate is deleted.
    (summary, verdicts) = decision else fail error.new(
      422,
      "The destination has no standard rate for this product.",
      code: "no_tariff",
    )

    id = tx.new_id()
    state.summaries.insert(id, summary)
    state.products.insert(id, submission.product)
    for verdict in verdicts { state.verdicts.insert((id, verdict.agreement), verdict) }
    respond(201, Ruling { id, summary: Flat(summary), verdicts, product: submission.product })
  })
}

fn refusal_of(invalid: parts.InvalidList) -> error.Error {
  refusal = match invalid.flaw {
    :repeated_id => error.bad_request("has the id of an earlier item", code: "repeated_id")
    :too_many_items =>
      error.bad_request("is past the limit of {max_items} items", code: "too_many_items")
    :too_many_levels =>
      error.bad_request("is past the limit of {max_levels} levels", code: "too_many_levels")
  }

  error.with_field(refusal, invalid.path)
}

// Returns none if the destination has no standard rate for the product.
fn decide(
  state: State,
  submission: Submission,
  clerk: Str,
  now: Moment,
) -> (Summary, List<Verdict>)? {
  Submission { destination, product } = submission
  tariff = try codes.longest_match(state.tariffs, destination, product.code())
  today = ruling.date_in_dubai(now)
  shipment = Shipment { product, destination, standard_rate: tariff.entry }
  var verdicts = List<Verdict>()
  for row in state.agreements.all() {
    terms = Terms { id: row.key(), agreement: row.value(), rules: copy state.origin_rules, today }
    verdicts.push(duty.verdict(shipment, terms))
  }

  customs_value = product.customs_value()
  standard_duty = duty.at_rate(tariff.entry, customs_value)
  best = duty.best(verdicts)
  summary = Summary {
    submitted_by: clerk,
    submitted_at: now,
    judged_on: today,
    product_id: product.id(),
    product_code: product.code(),
    destination,
    customs_value,
    standard_duty,
    duty: best?.duty else standard_duty,
    agreement: best?.agreement,
  }

  (summary, verdicts)
}

fn show(_: SignedIn<Text>, request: Request, id: Str) -> Response {
  database.read(request, state => {
    summary = error.found(state.summaries.get(id))
    product = state.products.get(id) else panic("a ruling is saved in one change")
    verdicts = state.verdicts.all().under(id).values()
    respond(200, Ruling { id, summary: Flat(summary), verdicts, product })
  })
}

fn respond(status: u16, given: Ruling) -> Response {
  body = json.encode_deep(given) catch _ { panic("a valid parts list isn't too deep to write") }
  http.json(status, body)
}

data ListedRuling is Json { id: Text, summary: Flat<Summary> }

// The newest comes first.
fn list(_: SignedIn<Text>, request: Request, wanted: Wanted) -> Page<ListedRuling> {
  database.read(request, state => {
    page = state.summaries.all().reversed().page(wanted.from, wanted.limit, (id, summary) => {
      ListedRuling { id, summary: Flat(summary) }
    })

    Page { items: page.items, next: page.next }
  })
}
