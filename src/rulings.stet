// The routes by which clerks submit a parts list and read its ruling.
import error
import format { Flat }
import server/http { Request, Response, SignedIn }
import server/verbs { Verbs }
import ./archive
import ./deciding
import ./paging { Page, Wanted }
import ./retries
import ./ruling { Decision, Submission }
import ./ruling_json { ListedRuling }
import ./state { State, database }
import ./vetting

pub fn add_routes(edit router: http.Router<Text>) {
  router.read("GET /rulings", list)
  router.read("GET /declarations/:id/rulings", list_using)

  // The largest list, under the most agreements, makes a ruling of over 70 MB. Saving and sending
  // that takes about 350 MB.
  large = http.Options { max_body: 2_000_000, cpu: 5s, memory: 512 << 20 }
  router.with(large, group => {
    group.read("GET /rulings/:id", show)

    // allow(mass-assignment): A clerk sets every field of a parts list.
    group.write("POST /rulings", submit)
  })
}

// A refusal has to wait until the idempotency key has been looked up.
type Attempt = decided(Decision) | refused(error.Error)

fn submit(caller: SignedIn<Text>, request: Request, submission: Submission) -> Response {
  claim before deciding.decide(_, judged, _, _, clerk, _) {
    judged == submission
      and clerk == caller.id
      and vetting.check_before_key(judged.product) returned _
  }

  // What's saved and sent is what was decided.
  claim before archive.save(_, _, decision, saved) {
    deciding.decide returned decision and saved == submission.product
  }

  // A new ruling is sent with the id under which it was saved. Only a retry's is read back.
  claim before ruling_json.respond(_, given) {
    archive.save(_, given.id, _, _) returned given or archive.load(_, given.id) returned given
  }

  vetting.check_before_key(submission.product)

  // The list is judged by the rules as they stand now, outside the write so that nobody waits.
  now = Clock.now()
  attempt = database.read(request, state => attempt_on(state, submission, caller.id, now))
  retries.create_once(
    request,
    caller,
    (state, _, id) => {
      vetting.check_after_key(submission.destination, submission.product)
      match attempt {
        :refused(refusal) => fail refusal

        // A declaration may have been withdrawn while the list was being judged. None can be now.
        :decided(stale) if stale.evidence.has_withdrawn(state.register) => {
          afresh = deciding.consider(state, submission, caller.id, now)
          give(edit state, id, afresh, submission)
        }

        :decided(decision) => give(edit state, id, decision, submission)
      }
    },
    (state, id) => ruling_json.respond(201, archive.load(state, id)),
  )
}

fn attempt_on(state: State, submission: Submission, clerk: Str, now: Moment) -> Attempt {
  decision = deciding.consider(state, submission, clerk, now) catch e { return :refused(e) }
  :decided(decision)
}

// Saves a new ruling and returns its reply.
fn give(edit state: State, id: Str, decision: Decision, submission: Submission) -> Response {
  // The destination that's saved is the one that was checked.
  require decision.summary.destination == submission.destination

  // A longer code may have been stored while the list was being judged.
  vetting.check_codes(state, submission.destination, submission.product)
  ruling_json.respond(201, archive.save(edit state, id, decision, submission.product))
}

fn show(_: SignedIn<Text>, request: Request, id: Str) -> Response {
  database.read(request, state => ruling_json.respond(200, archive.load(state, id)))
}

// The newest comes first.
fn list(_: SignedIn<Text>, request: Request, wanted: Wanted) -> Page<ListedRuling> {
  database.read(request, state => {
    page = state.summaries.all().reversed().page(wanted.from, wanted.limit, (id, summary) => {
      ListedRuling { id, summary: Flat(summary) }
    })

    Page { items: page.items, next: page.next }
  })
}

// Lists the rulings that used a declaration, as `list` does.
fn list_using(_: SignedIn<Text>, request: Request, id: Str, wanted: Wanted) -> Page<ListedRuling> {
  database.read(request, state => {
    if not state.register.entries.has(id) { fail error.not_found() }
    rows = state.evidence.all_with_key(it => it.declaration, id)
    page = rows.reversed().page(wanted.from, wanted.limit, (ruling_id, _) => {
      summary = state.summaries.get(ruling_id) else panic("a ruling is saved in one change")
      ListedRuling { id: ruling_id, summary: Flat(summary) }
    })

    Page { items: page.items, next: page.next }
  })
}
