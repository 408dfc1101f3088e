// Why a parts list is refused. The first three functions, read from the top, are the order of the
// refusals, and `rulings.submit` keeps to it. Each check names the first item that fails it, taking
// an item before its parts.
import error
import ./codes { Code }
import ./list_law
import ./names
import ./parts { Item }
import ./ruling_law
import ./state { State }
import ./trade { Country, Rate }

const max_items = 1_000
const max_levels = 20

// This comes right after the types have read the request, and before its idempotency key is looked
// up. A list is judged before that too, and these limits bound the work. No release has accepted a
// list that fails here, so it can't be a retry.
pub fn check_before_key(product: Item) {
  claim succeeds == list_law.has_sound_shape(product)

  var seen = Set<Text>()
  misshapen = find_bad_shape(product, "product", 1, edit seen) else return

  // It's refused either way. A blank source goes first, as it does when the types catch it.
  check_sources(placed_in(product, "product"))
  fail misshapen
}

// Older releases accepted lists that fail these. So they can't go in the types, which also read
// stored rulings, and they wait until the key is looked up, so that a retry gets its first ruling.
pub fn check_after_key(destination: Country, product: Item) {
  claim succeeds == (destination != "UK" and list_law.has_sound_items(product))

  items = placed_in(product, "product")
  trade.check_country("destination", destination)
  check_sources(items)
  check_typed_suppliers(items)
  check_typed_origins(items)
  check_not_only_repacking(items)
  check_work(items)
}

// The rules and rates may have changed since a retry's first ruling. So these run as the list is
// judged, but their refusal waits until after those above. Returns the product's standard rate.
pub fn check_against_stored(state: State, destination: Country, product: Item) -> Rate {
  claim succeeds
    == (not list_law.has_short_code(state, destination, product)
      and ruling_law.has_standard_rate(state, destination, product.code()))
  claim if succeeds {
    ruling_law.is_standard_rate(result, state, destination, product.code())
  }

  check_codes(state, destination, product)
  tariff = codes.longest_match(state.tariffs, destination, product.code()) else fail error.new(
    422,
    "The destination has no standard rate for this product.",
    code: "no_tariff",
  )

  tariff.entry
}

fn refusal(field: Str, code: error.Sentence, reason: error.Sentence) -> error.Error {
  error.with_field(error.bad_request(reason, code), field)
}

// `path` leads to the item in the request, as in product.parts[2].
data Placed { path: Text, item: read Item }

fn placed_in(item: Item, path: Str) -> List<Placed> {
  claim result.map(each => each.item) == list_law.items_in(item)

  var placed: List<Placed> = [Placed { path, item }]
  if item is :assembled(work) | :repacked(work) {
    for index, part in work.parts { placed.append(placed_in(part, "{path}.parts[{index}]")) }
  }

  placed
}

fn find_bad_shape(item: Item, path: Str, level: Int, edit seen: Set<Text>) -> error.Error? {
  claim if result is none { seen.keys() == (old seen).keys() + list_law.ids_in(item) }
  claim (result is none)
    == (((old seen).keys() + list_law.ids_in(item)).all_distinct(id => id)
      and (old seen).size + list_law.ids_in(item).size <= max_items
      and list_law.fits_in(max_levels - level + 1, item))

  if level > max_levels {
    return refusal(path, "too_many_levels", "is past the limit of {max_levels} levels")
  }

  if seen.size >= max_items {
    return refusal(path, "too_many_items", "is past the limit of {max_items} items")
  }

  if seen.has(item.id()) {
    return refusal(path, "repeated_id", "has the id of an earlier item")
  }

  seen.add(item.id())
  match item {
    :bought(_) => {}
    :assembled(work) | :repacked(work) => for index, part in work.parts {
      invariant seen.keys()
        == (old seen).keys()
          + [work.id]
          + work.parts[..index].flat_map(each => list_law.ids_in(each))
      invariant seen.size <= max_items
      invariant every each in work.parts[..index] { list_law.fits_in(max_levels - level, each) }

      found = find_bad_shape(part, "{path}.parts[{index}]", level + 1, edit seen)
      if found is not none { return found }
    }
  }

  none
}

fn check_sources(items: [Placed]) {
  claim succeeds == every placed in items { not list_law.has_nameless_source(placed.item) }

  for placed in items {
    :bought(part) = placed.item else continue
    source = part.source else continue
    if names.is_blank(source.supplier) { fail blank("{placed.path}.source.supplier") }
    if names.is_blank(source.part_number) { fail blank("{placed.path}.source.part_number") }
  }
}

fn check_typed_suppliers(items: [Placed]) {
  claim succeeds == every placed in items { not list_law.is_declared_by_nobody(placed.item) }

  for placed in items {
    :bought(part) = placed.item else continue
    declared = part.declaration else continue
    if names.is_blank(declared.supplier) { fail blank("{placed.path}.declaration.supplier") }
  }
}

fn blank(field: Str) -> error.Error { refusal(field, "bad_request", "can't be blank") }

fn check_typed_origins(items: [Placed]) {
  claim succeeds == every placed in items { not list_law.is_declared_as_uk(placed.item) }

  for placed in items {
    :bought(part) = placed.item else continue
    declared = part.declaration else continue
    if trade.is_uk(declared.origin) { fail trade.use_gb("{placed.path}.declaration.origin") }
  }
}

fn check_not_only_repacking(items: [Placed]) {
  claim succeeds == every placed in items { not list_law.is_only_repacking(placed.item) }

  found = items.first_where(placed => is_only_repacking(placed.item)) else return
  fail refusal(
    found.path,
    "only_repacking",
    "only repacks its one part, so enter it as repacked, or add the work to the assembly inside it",
  )
}

fn is_only_repacking(item: Item) -> Bool {
  claim result == list_law.is_only_repacking(item)

  item is :assembled(work)
    and sole_content(work.parts) is some(code)
    and not codes.differ_at(:subheading, code, work.code)
}

// Returns the code of the one thing that these items hold, or none if they hold more.
fn sole_content(items: [Item]) -> Code? {
  spec inputs = items.flat_map(item => list_law.contents(item))
  claim result == if inputs.size == 1 { some(inputs[0].code()) } else { none }

  [only] = items else return none
  if only is :repacked(box) { sole_content(box.parts) } else { only.code() }
}

fn check_work(items: [Placed]) {
  found =
    items.first_where(placed => placed.item is :assembled(work) and work.work_cost == 0) else return
  fail refusal(
    found.path,
    "no_work",
    "has no work, so enter its work, or move its parts into the assembly above",
  )
}

// Refuses a code that could escape a rule or a rate.
pub fn check_codes(state: State, destination: Country, product: Item) {
  claim succeeds == not list_law.has_short_code(state, destination, product)

  covering = state.agreements.all().to_list().filter_map(((id, agreement)) => {
    if agreement.destinations.has(destination) { some(id) } else { none }
  })

  for_product = codes.longer_code(state.tariffs, destination, product.code())
    else longer_rule_code(state, covering, product.code())
  if for_product is some(longer) { fail too_short("product", longer) }

  for placed in placed_in(product, "product") {
    :assembled(work) = placed.item else continue
    longer = longer_rule_code(state, covering, work.code) else continue
    fail too_short(placed.path, longer)
  }
}

fn longer_rule_code(state: State, agreements: [Text], code: Code) -> Text? {
  claim (result is not none)
    == any id in agreements { list_law.is_too_short(state.origin_rules, id, code) }

  for id in agreements {
    if codes.longer_code(state.origin_rules, id, code) is some(longer) { return longer }
  }

  none
}

fn too_short(field: Str, longer: Str) -> error.Error {
  // A stored code has only digits, so it's safe in a reply or a log.
  reason = error.any_text("needs a longer code, since there's a rule or a rate for {longer}")
  error.with_field(error.new(422, reason, code: "code_too_short"), field)
}
