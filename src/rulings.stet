// The routes by which clerks submit a parts list and read its ruling.
import error
import format { Flat }
import json { Json }
import time { Date }
import server/http { Request, Response, SignedIn }
import server/verbs { Verbs }
import ./deciding
import ./duty { Verdict }
import ./evidence { Evidence, Use }
import ./paging { Page, Wanted }
import ./parts { Item }
import ./retries
import ./ruling { Decision, Submission, Summary }
import ./state { State, database }
import ./vetting

pub fn add_routes(edit router: http.Router<Text>) {
  router.read("GET /rulings", list)
  router.read("GET /declarations/:id/rulings", list_using)

  // The largest list, under the most agreements, makes a ruling of over 70 MB. Saving and sending
  // that takes about 350 MB.
  large = http.Options { max_body: 2_000_000, cpu: 5s, memory: 512 << 20 }
  router.with(large, group => {
    group.read("GET /rulings/:id", show)

    // allow(mass-assignment): A clerk sets every field of a parts list.
    group.write("POST /rulings", submit)
  })
}

// A ruling that's older than the register has no evidence.
data Ruling {
  id: Text,
  summary: Summary,
  verdicts: List<Verdict>,
  evidence: Evidence?,
  product: Item,
}

// A refusal has to wait until the idempotency key has been looked up.
type Attempt = decided(Decision) | refused(error.Error)

fn submit(caller: SignedIn<Text>, request: Request, submission: Submission) -> Response {
  claim before deciding.decide(_, judged, _, _, clerk, _) {
    judged == submission
      and clerk == caller.id
      and vetting.check_before_key(judged.product) returned _
  }

  // What's saved and sent is what was decided.
  claim before save(_, _, decision, saved) {
    deciding.decide returned decision and saved == submission.product
  }

  // A new ruling is sent with the id under which it was saved. Only a retry's is read back.
  claim before respond(_, given) {
    save(_, given.id, _, _) returned given or load(_, given.id) returned given
  }

  vetting.check_before_key(submission.product)

  // The list is judged by the rules as they stand now, outside the write so that nobody waits.
  now = Clock.now()
  attempt = database.read(request, state => attempt_on(state, submission, caller.id, now))
  retries.create_once(
    request,
    caller,
    (state, _, id) => {
      vetting.check_after_key(submission.destination, submission.product)
      match attempt {
        :refused(refusal) => fail refusal

        // A declaration may have been withdrawn while the list was being judged. None can be now.
        :decided(stale) if stale.evidence.has_withdrawn(state.register) => {
          afresh = deciding.consider(state, submission, caller.id, now)
          give(edit state, id, afresh, submission)
        }

        :decided(decision) => give(edit state, id, decision, submission)
      }
    },
    (state, id) => respond(201, load(state, id)),
  )
}

fn attempt_on(state: State, submission: Submission, clerk: Str, now: Moment) -> Attempt {
  :decided(deciding.consider(state, submission, clerk, now) catch refusal {
    return :refused(refusal)
  })
}

// Saves a new ruling and returns its reply.
fn give(edit state: State, id: Str, decision: Decision, submission: Submission) -> Response {
  // The destination that's saved is the one that was checked.
  require decision.summary.destination == submission.destination

  // A longer code may have been stored while the list was being judged.
  vetting.check_codes(state, submission.destination, submission.product)
  respond(201, save(edit state, id, decision, submission.product))
}

fn save(edit state: State, id: Str, decision: Decision, product: Item) -> Ruling {
  claim state.summaries.row(id) == decision.summary and state.products.row(id) == product
  claim state.evidence.row(id) == decision.evidence
  claim every verdict in decision.verdicts {
    state.verdicts.row((id, verdict.agreement)) == verdict
  }

  claim result.id == id
    and result.summary == decision.summary
    and result.verdicts == decision.verdicts
    and result.evidence == decision.evidence
    and result.product == product

  Decision { summary, verdicts, evidence } = decision
  state.summaries.insert(id, summary)
  state.products.insert(id, product)
  state.evidence.insert(id, evidence)
  for verdict in verdicts { state.verdicts.insert((id, verdict.agreement), verdict) }

  Ruling { id, summary, verdicts, evidence, product }
}

fn show(_: SignedIn<Text>, request: Request, id: Str) -> Response {
  database.read(request, state => respond(200, load(state, id)))
}

fn load(state: State, id: Str) -> Ruling {
  summary = error.found(state.summaries.get(id))
  product = state.products.get(id) else panic("a ruling is saved in one change")
  verdicts = state.verdicts.all().under(id).values()
  Ruling { id, summary, verdicts, evidence: state.evidence.get(id), product }
}

// A field that's none is left out, and one that's `some(none)` is null.
data SentRuling is Json {
  id: Text,
  summary: Flat<Summary>,
  declarations_used: List<Use>?,
  evidence_until: Date??,
  verdicts: List<Verdict>,
  product: Item,
}

fn respond(status: u16, take given: Ruling) -> Response {
  claim before json.encode_deep<SentRuling>(written) {
    written.id == given.id
      and written.summary.value == given.summary
      and written.verdicts == given.verdicts
      and written.product == given.product
      and if given.evidence is some(its) {
        written.declarations_used == its.declarations_used
          and written.evidence_until == some(its.evidence_until)
      } else {
        written.declarations_used is none and written.evidence_until is none
      }
  }

  Ruling { id, summary, verdicts, evidence, product } = take given
  sent = SentRuling {
    id,
    summary: Flat(summary),
    declarations_used: evidence?.declarations_used,
    evidence_until: if evidence is some(found) { some(found.evidence_until) } else { none },
    verdicts,
    product,
  }

  body = json.encode_deep(sent) catch _ { panic("a valid parts list isn't too deep to write") }
  http.json(status, body)
}

data ListedRuling is Json { id: Text, summary: Flat<Summary> }

// The newest comes first.
fn list(_: SignedIn<Text>, request: Request, wanted: Wanted) -> Page<ListedRuling> {
  database.read(request, state => {
    page = state.summaries.all().reversed().page(wanted.from, wanted.limit, (id, summary) => {
      ListedRuling { id, summary: Flat(summary) }
    })

    Page { items: page.items, next: page.next }
  })
}

// Lists the rulings that used a declaration, as `list` does.
fn list_using(_: SignedIn<Text>, request: Request, id: Str, wanted: Wanted) -> Page<ListedRuling> {
  database.read(request, state => {
    if not state.register.entries.has(id) { fail error.not_found() }
    rows = state.evidence.all_with_key(it => it.declaration, id)
    page = rows.reversed().page(wanted.from, wanted.limit, (ruling_id, _) => {
      summary = state.summaries.get(ruling_id) else panic("a ruling is saved in one change")
      ListedRuling { id: ruling_id, summary: Flat(summary) }
    })

    Page { items: page.items, next: page.next }
  })
}
