// The routes by which clerks submit a parts list and read its ruling.
import error
import format { Flat }
import json { Json }
import server/http { Request, Response, SignedIn }
import server/verbs { Verbs }
import ./codes
import ./duty { Shipment }
import ./origin { Terms }
import ./paging { Page, Wanted }
import ./parts { Item, max_items, max_levels }
import ./ruling { Details, Summary }
import ./state { State, database }
import ./trade { Country }

pub fn add_routes(edit router: http.Router<Text>) {
  router.read("GET /rulings", list)
  router.read("GET /rulings/:id", show)
  router.with(http.Options { max_body: 2_000_000 }, group => group.write("POST /rulings", submit))
}

data Submission is Json { destination: Country, product: Item }
data Ruling is Json { id: Text, summary: Flat<Summary>, details: Flat<Details> }

fn submit(caller: SignedIn<Text>, request: Request, submission: Submission) -> Response {
  parts.validate(submission.product) catch invalid { fail refusal_of(invalid) }
  database.write(request, caller, (state, tx) => {
    (summary, details) = decide(state, submission, tx.user_id, tx.now)
    id = tx.new_id()
    state.summaries.insert(id, summary)
    state.details.insert(id, details)
    respond(201, id, summary, details)
  })
}

fn refusal_of(invalid: parts.InvalidList) -> error.Error {
  refusal = match invalid.flaw {
    :repeated_id => error.bad_request("has the id of an earlier item", code: "repeated_id")
    :too_many_items =>
      error.bad_request("is past the limit of {max_items} items", code: "too_many_items")
    :too_many_levels =>
      error.bad_request("is past the limit of {max_levels} levels", code: "too_many_levels")
  }

  error.with_field(refusal, invalid.path)
}

fn decide(state: State, submission: Submission, clerk: Str, now: Moment) -> (Summary, Details) {
  Submission { destination, product } = submission
  tariff = codes.longest_match(state.tariffs, destination, product.code()) else fail error.new(
    422,
    "The destination has no standard rate for this product.",
    code: "no_tariff",
  )

  today = ruling.date_in_dubai(now)
  shipment = Shipment { product, destination, standard_rate: tariff.entry }
  var verdicts = List<duty.Verdict>()
  for row in state.agreements.all() {
    terms = Terms { id: row.key(), agreement: row.value(), rules: copy state.origin_rules, today }
    verdicts.push(duty.verdict(shipment, terms))
  }

  customs_value = product.customs_value()
  standard_duty = duty.at_rate(tariff.entry, customs_value)
  best = duty.best(verdicts)
  summary = Summary {
    submitted_by: clerk,
    submitted_at: now,
    judged_on: today,
    product_id: product.id(),
    product_code: product.code(),
    destination,
    customs_value,
    standard_duty,
    duty: best?.duty else standard_duty,
    agreement: best?.agreement,
  }

  (summary, Details { verdicts, product })
}

fn show(_: SignedIn<Text>, request: Request, id: Str) -> Response {
  database.read(request, state => {
    summary = error.found(state.summaries.get(id))
    details = state.details.get(id) else panic("both halves of a ruling are saved together")
    respond(200, id, summary, details)
  })
}

fn respond(status: u16, id: Str, take summary: Summary, take details: Details) -> Response {
  body = json.encode_deep(Ruling { id, summary: Flat(summary), details: Flat(details) }) catch _ {
    panic("a valid parts list isn't too deep to write")
  }

  http.json(status, body)
}

data ListedRuling is Json { id: Text, summary: Flat<Summary> }

// The newest comes first.
fn list(_: SignedIn<Text>, request: Request, wanted: Wanted) -> Page<ListedRuling> {
  database.read(request, state => {
    page = state.summaries.all().reversed().page(wanted.from, wanted.limit, (id, summary) => {
      ListedRuling { id, summary: Flat(summary) }
    })

    Page { items: page.items, next: page.next }
  })
}
