// The routes for trade agreements and their origin rules.
import error
import format { Flat }
import json { Json }
import server/http { Request, Response, SignedIn, Staff }
import server/verbs { Verbs }
import ./codes { Prefix }
import ./paging { Page, Wanted }
import ./state { database }
import ./trade { Agreement, AgreementId, Country, Rule }

pub fn add_routes(edit router: http.Router<Text>) {
  router.read("GET /agreements", list)
  router.read("GET /agreements/:id", show)
  router.write("DELETE /agreements/:id", delete)
  router.read("GET /agreements/:id/rules", list_rules)
  router.write("DELETE /agreements/:id/rules/:code", delete_rule)

  // allow(mass-assignment): A specialist sets every field of an agreement.
  router.write("PUT /agreements/:id", put)

  // allow(mass-assignment): A specialist sets every field of a rule.
  router.write("PUT /agreements/:id/rules/:code", put_rule)
}

data ListedAgreement is Json { id: Text, agreement: Flat<Agreement> }

fn list(_: SignedIn<Text>, request: Request, wanted: Wanted) -> Page<ListedAgreement> {
  database.read(request, state => {
    page = state.agreements.all().page(wanted.from, wanted.limit, (id, agreement) => {
      ListedAgreement { id, agreement: Flat(agreement) }
    })

    Page { items: page.items, next: page.next }
  })
}

fn show(_: SignedIn<Text>, id: AgreementId) -> Agreement {
  error.found(database.state().agreements.get(id))
}

fn put(caller: Staff<Text>, request: Request, id: AgreementId, agreement: Agreement) -> Response {
  database.write(request, caller, (state, _) => {
    check_countries("destinations", agreement.destinations)
    check_countries("cumulates_with", agreement.cumulates_with)
    status: u16 = if state.agreements.has(id) { 200 } else { 201 }
    state.agreements.put(id, agreement)
    http.json_of(status, agreement)
  })
}

fn check_countries(field: Str, countries: [Country]) {
  claim succeeds == not countries.has("UK")

  for index, country in countries { trade.check_country("{field}[{index}]", country) }
}

fn delete(caller: Staff<Text>, request: Request, id: AgreementId) -> Response {
  database.write(request, caller, (state, _) => {
    if not state.agreements.has(id) { fail error.not_found() }
    state.agreements.remove(id)
    _ = state.origin_rules.remove_range(:under(id))
    http.empty(204)
  })
}

data ListedRule is Json { code: Text, rule: Flat<Rule> }

fn list_rules(
  _: SignedIn<Text>,
  request: Request,
  id: AgreementId,
  wanted: Wanted,
) -> Page<ListedRule> {
  database.read(request, state => {
    if not state.agreements.has(id) { fail error.not_found() }
    rows = state.origin_rules.all().under(id)
    page = rows.page(wanted.from, wanted.limit, ((_, code), rule) => {
      ListedRule { code, rule: Flat(rule) }
    })

    Page { items: page.items, next: page.next }
  })
}

fn put_rule(
  caller: Staff<Text>,
  request: Request,
  id: AgreementId,
  code: Prefix,
  rule: Rule,
) -> Response {
  database.write(request, caller, (state, _) => {
    if not state.agreements.has(id) { fail error.not_found() }
    status: u16 = if state.origin_rules.has((id, code)) { 200 } else { 201 }
    state.origin_rules.put((id, code), rule)
    http.json_of(status, rule)
  })
}

fn delete_rule(caller: Staff<Text>, request: Request, id: AgreementId, code: Prefix) -> Response {
  database.write(request, caller, (state, _) => {
    if not state.origin_rules.has((id, code)) { fail error.not_found() }
    state.origin_rules.remove((id, code))
    http.empty(204)
  })
}
