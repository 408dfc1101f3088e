// The routes for trade agreements.
import error
import server/http { Request, Response, Staff }
import server/verbs { Verbs }
import ./codes { Prefix }
import ./state { database }
import ./trade { Agreement, AgreementId, Rule }

pub fn add_routes(edit router: http.Router<Text>) {
  // allow(mass-assignment): A specialist sets every field of an agreement.
  router.write("PUT /agreements/:id", put)

  // allow(mass-assignment): A specialist sets every field of a rule.
  router.write("PUT /agreements/:id/rules/:code", put_rule)
}

fn put(caller: Staff<Text>, request: Request, id: AgreementId, agreement: Agreement) -> Response {
  database.write(request, caller, (state, _) => {
    status: u16 = if state.agreements.has(id) { 200 } else { 201 }
    state.agreements.put(id, agreement)
    http.json_of(status, agreement)
  })
}

fn put_rule(
  caller: Staff<Text>,
  request: Request,
  id: AgreementId,
  code: Prefix,
  rule: Rule,
) -> Response {
  database.write(request, caller, (state, _) => {
    if not state.agreements.has(id) { fail error.not_found() }
    status: u16 = if state.origin_rules.has((id, code)) { 200 } else { 201 }
    state.origin_rules.put((id, code), rule)
    http.json_of(status, rule)
  })
}
