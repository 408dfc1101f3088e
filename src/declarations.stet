// The routes for the register of suppliers' declarations.
import error
import format { Flat }
import json { Json }
import time { Date }
import server/http { Request, Response, SignedIn, Staff }
import server/store
import server/verbs { Verbs }
import ./access
import ./names
import ./paging { Page, Wanted }
import ./parts { Declaration, Supplier }
import ./register { Clash, Entry, PartNumbers, WithdrawalReason, Register, Withdrawal }
import ./register_law
import ./retries
import ./state { database }
import ./trade { Country }

pub fn add_routes(edit router: http.Router<Text>) {
  router.read("GET /declarations", list)
  router.read("GET /declarations/:id", show)
  router.write("POST /declarations/:id/withdrawal", withdraw)

  // The longest part numbers take 77 KB if a client escapes every character.
  router.with(http.Options { max_body: 131_072 }, group => group.write("POST /declarations", add))
}

data NewDeclaration {
  supplier: Supplier,
  origin: Country,
  valid_from: Date,
  valid_until: Date,
  part_numbers: PartNumbers,
} where valid_from <= valid_until, "can't end before it begins"

NewDeclaration is Json

data ShownDeclaration {
  id: Text,
  declaration: Flat<Declaration>,
  part_numbers: PartNumbers,
  entered_by: Text,
  entered_at: Moment,
  withdrawal: Withdrawal?,
}

ShownDeclaration is Json { writes_null = true }

fn as_entered(id: Str, entry: Entry) -> ShownDeclaration {
  Entry { declaration, part_numbers, entered_by, entered_at } = entry
  ShownDeclaration {
    id,
    declaration: Flat(declaration),
    part_numbers,
    entered_by,
    entered_at,
    withdrawal: none,
  }
}

fn as_it_stands(register: Register, id: Str, entry: Entry) -> ShownDeclaration {
  ShownDeclaration { ..as_entered(id, entry), withdrawal: register.withdrawals.get(id) }
}

fn add(caller: SignedIn<Text>, request: Request, new: NewDeclaration) -> Response {
  NewDeclaration { supplier, origin, valid_from, valid_until, part_numbers } = new
  declaration = Declaration { supplier, origin, valid_from, valid_until }
  retries.create_once(
    request,
    caller,
    (state, tx, id) => {
      // These are refused in here, so that a retry still gets a declaration that's refused today.
      check_names(declaration, part_numbers)
      trade.check_country("origin", origin)

      if state.register.find_clash(declaration, part_numbers) is some(clash) {
        is_restoring = clash is :withdrawn_repeat(_) and access.is_by_specialist(tx)
        if not is_restoring { fail refusal_for(clash) }
      }

      entry = Entry { declaration, part_numbers, entered_by: tx.user_id, entered_at: tx.now }
      state.register.add(id, entry)
      http.json_of(201, as_entered(id, entry))
    },
    (state, id) => {
      // A retry gets its first answer, even after a withdrawal.
      entry = state.register.entries.get(id) else panic("a declaration is never removed")
      http.json_of(201, as_entered(id, entry))
    },
  )
}

fn check_names(declared: Declaration, numbers: [Text]) {
  claim succeeds == register_law.has_clear_names(declared, numbers)

  check_name("supplier", declared.supplier)
  for index, number in numbers { check_name("part_numbers[{index}]", number) }
}

fn check_name(field: Str, name: Str) {
  if not names.has_visible_ends(name) {
    refusal = error.bad_request(
      "can't be blank, or begin or end with a space or another invisible character",
      code: "bad_request",
    )
    fail error.with_field(refusal, field)
  }
}

fn refusal_for(clash: Clash) -> error.Error {
  // A stored id has only hex digits, so it's safe in a reply or a log.
  reason = error.any_text(match clash {
    :conflict(id) =>
      "Declaration {id} gives one of these parts another origin on some of these days."
    :repeat(id) => "This repeats declaration {id} for one of these parts."
    :withdrawn_repeat(id) =>
      "This repeats declaration {id}, which was withdrawn. Only a specialist can restore it."
  })

  error.new(409, reason, code: if clash is :conflict(_) { "conflicts" } else { "repeats" })
}

fn show(_: SignedIn<Text>, request: Request, id: Str) -> ShownDeclaration {
  database.read(request, state => {
    as_it_stands(state.register, id, error.found(state.register.entries.get(id)))
  })
}

data NewWithdrawal is Json { reason: WithdrawalReason }

fn withdraw(
  caller: Staff<Text>,
  request: Request,
  id: Str,
  body: http.Later<NewWithdrawal>,
) -> Response {
  // An unknown declaration gets 404 whatever was sent. One that's found is there for good.
  entry = database.read(request, state => error.found(state.register.entries.get(id)))
  reason = body.read().reason
  database.write(request, caller, (state, tx) => {
    if not state.register.is_withdrawn(id) {
      state.register.withdrawals.insert(id, Withdrawal { by: tx.user_id, at: tx.now, reason })
    }

    http.json_of(200, as_it_stands(state.register, id, entry))
  })
}

data Filter { supplier: Text? }
Filter is http.Query { null_is_none = false }

fn list(
  _: SignedIn<Text>,
  request: Request,
  wanted: Wanted,
  filter: Filter,
) -> Page<ShownDeclaration> {
  database.read(request, state => {
    register = state.register
    supplier = filter.supplier else return newest_first(register, register.entries.all(), wanted)
    newest_first(register, register.entries.all_with_key(it => it.supplier, supplier), wanted)
  })
}

fn newest_first<O: store.Order<Text, Entry, store.OnDisk>>(
  register: Register,
  take rows: store.Iter<Text, Entry, store.OnDisk, O>,
  wanted: Wanted,
) -> Page<ShownDeclaration> {
  page = rows.reversed()
    .page(wanted.from, wanted.limit, (id, entry) => as_it_stands(register, id, entry))
  Page { items: page.items, next: page.next }
}
