// The routes for each country's standard duty rates, which apply when no agreement does.
import error
import json { Json }
import server/http { Request, Response, SignedIn, Staff }
import server/verbs { Verbs }
import ./codes { Prefix }
import ./paging { Page, Wanted }
import ./state { database }
import ./trade { Country, Rate }

pub fn add_routes(edit router: http.Router<Text>) {
  router.read("GET /tariffs/:country", list)
  router.write("PUT /tariffs/:country/:code", put)
  router.write("DELETE /tariffs/:country/:code", delete)
}

data Tariff is Json { rate: Rate }
data ListedTariff is Json { code: Text, rate: Rate }

fn list(
  _: SignedIn<Text>,
  request: Request,
  country: Country,
  wanted: Wanted,
) -> Page<ListedTariff> {
  database.read(request, state => {
    rows = state.tariffs.all().under(country)
    page = rows.page(wanted.from, wanted.limit, ((_, code), rate) => ListedTariff { code, rate })
    Page { items: page.items, next: page.next }
  })
}

fn put(
  caller: Staff<Text>,
  request: Request,
  country: Country,
  code: Prefix,
  tariff: Tariff,
) -> Response {
  database.write(request, caller, (state, _) => {
    trade.check_country("country", country)
    status: u16 = if state.tariffs.has((country, code)) { 200 } else { 201 }
    state.tariffs.put((country, code), tariff.rate)
    http.json_of(status, tariff)
  })
}

fn delete(caller: Staff<Text>, request: Request, country: Country, code: Prefix) -> Response {
  database.write(request, caller, (state, _) => {
    if not state.tariffs.has((country, code)) { fail error.not_found() }
    state.tariffs.remove((country, code))
    http.empty(204)
  })
}
