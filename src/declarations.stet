// The routes for the register of suppliers' declarations.
import error
import format { Flat }
import json { Json }
import time { Date }
import server/http { Request, Response, SignedIn }
import server/verbs { Verbs }
import ./paging { Page, Wanted }
import ./parts { Declaration, Supplier }
import ./register { Entry, PartNumbers }
import ./retries
import ./state { database }
import ./trade { Country }

pub fn add_routes(edit router: http.Router<Text>) {
  router.read("GET /declarations", list)
  router.read("GET /declarations/:id", show)

  // The longest part numbers take 77 KB if a client escapes every character.
  router.with(http.Options { max_body: 131_072 }, group => group.write("POST /declarations", add))
}

data NewDeclaration {
  supplier: Supplier,
  origin: Country,
  valid_from: Date,
  valid_until: Date,
  part_numbers: PartNumbers,
} where valid_from <= valid_until, "can't end before it begins"

NewDeclaration is Json

data ShownDeclaration is Json {
  id: Text,
  declaration: Flat<Declaration>,
  part_numbers: PartNumbers,
  entered_by: Text,
  entered_at: Moment,
}

fn shown(id: Str, entry: Entry) -> ShownDeclaration {
  Entry { declaration, part_numbers, entered_by, entered_at } = entry
  ShownDeclaration { id, declaration: Flat(declaration), part_numbers, entered_by, entered_at }
}

fn add(caller: SignedIn<Text>, request: Request, new: NewDeclaration) -> Response {
  NewDeclaration { supplier, origin, valid_from, valid_until, part_numbers } = new
  declaration = Declaration { supplier, origin, valid_from, valid_until }
  retries.create_once(
    request,
    caller,
    (state, tx, id) => {
      entry = Entry { declaration, part_numbers, entered_by: tx.user_id, entered_at: tx.now }
      state.register.add(id, entry)
      http.json_of(201, shown(id, entry))
    },
    (state, id) => {
      entry = state.register.entries.get(id) else panic("a declaration is never removed")
      http.json_of(201, shown(id, entry))
    },
  )
}

fn show(_: SignedIn<Text>, request: Request, id: Str) -> ShownDeclaration {
  database.read(request, state => shown(id, error.found(state.register.entries.get(id))))
}

data Filter { supplier: Text? }
Filter is http.Query { null_is_none = false }

// The newest comes first.
fn list(
  _: SignedIn<Text>,
  request: Request,
  wanted: Wanted,
  filter: Filter,
) -> Page<ShownDeclaration> {
  database.read(request, state => {
    entries = state.register.entries
    page = if filter.supplier is some(supplier) {
      rows = entries.all_with_key(it => it.supplier, supplier)
      rows.reversed().page(wanted.from, wanted.limit, (id, entry) => shown(id, entry))
    } else {
      entries.all().reversed().page(wanted.from, wanted.limit, (id, entry) => shown(id, entry))
    }

    Page { items: page.items, next: page.next }
  })
}
