// The routes for trade agreements.
import server/http { Request, Response, Staff }
import server/verbs { Verbs }
import ./state { database }
import ./trade { Agreement, AgreementId }

pub fn add_routes(edit router: http.Router<Text>) {
  // allow(mass-assignment): A specialist sets every field of an agreement.
  router.write("PUT /agreements/:id", put)
}

fn put(caller: Staff<Text>, request: Request, id: AgreementId, agreement: Agreement) -> Response {
  database.write(request, caller, (state, _) => {
    status: u16 = if state.agreements.has(id) { 200 } else { 201 }
    state.agreements.put(id, agreement)
    http.json_of(status, agreement)
  })
}
