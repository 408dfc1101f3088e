// Finds why a valid parts list can't be given a new ruling. Stored rulings may have such lists, so
// these rules can't go in the types that read them.
import ./codes { Code }
import ./list_law
import ./names
import ./parts { InvalidList, Item }
import ./state { State }
import ./trade { Country }

// Fails with the first item that has a fault. A blank name comes first, as an empty one does.
pub fn check_items(product: Item) {
  claim succeeds == list_law.has_sound_items(product)

  if find_blank_source(product) is some(invalid) { fail invalid }

  placed = placed_in(product, "product")
  if placed.first_where(each => has_blank_supplier(each.item)) is some(found) {
    fail InvalidList { flaw: :blank_name, path: "{found.path}.declaration.supplier" }
  }

  if placed.first_where(each => is_declared_as_uk(each.item)) is some(found) {
    fail InvalidList { flaw: :declared_as_uk, path: "{found.path}.declaration.origin" }
  }

  if placed.first_where(each => is_only_repacking(each.item)) is some(found) {
    fail InvalidList { flaw: :only_repacking, path: found.path }
  }

  if placed.first_where(each => has_no_work(each.item)) is some(found) {
    fail InvalidList { flaw: :no_work, path: found.path }
  }
}

// This takes a list of any size, so it can come before a refusal for that.
pub fn find_blank_source(product: Item) -> InvalidList? {
  claim (result is not none)
    == any item in list_law.items_in(product) { list_law.has_nameless_source(item) }

  for placed in placed_in(product, "product") {
    :bought(part) = placed.item else continue
    source = part.source else continue
    if names.is_blank(source.supplier) {
      return InvalidList { flaw: :blank_name, path: "{placed.path}.source.supplier" }
    }

    if names.is_blank(source.part_number) {
      return InvalidList { flaw: :blank_name, path: "{placed.path}.source.part_number" }
    }
  }

  none
}

// The code of the item at `path` stops short of `longer`, which has a rule or a rate.
pub data ShortCode { path: Text, longer: Text }

// Finds the first item whose code could escape a rule or a rate.
pub fn find_short_code(state: State, destination: Country, product: Item) -> ShortCode? {
  claim (result is not none) == list_law.has_short_code(state, destination, product)

  covering = state.agreements.all().to_list().filter_map(((id, agreement)) => {
    if agreement.destinations.has(destination) { some(id) } else { none }
  })

  for_product = codes.longer_code(state.tariffs, destination, product.code())
    else longer_rule_code(state, covering, product.code())
  if for_product is some(longer) { return ShortCode { path: "product", longer } }

  for placed in placed_in(product, "product") {
    :assembled(work) = placed.item else continue
    longer = longer_rule_code(state, covering, work.code) else continue
    return ShortCode { path: placed.path, longer }
  }

  none
}

fn longer_rule_code(state: State, agreements: [Text], code: Code) -> Text? {
  claim (result is not none)
    == any id in agreements { list_law.is_too_short(state.origin_rules, id, code) }

  for id in agreements {
    if codes.longer_code(state.origin_rules, id, code) is some(longer) { return longer }
  }

  none
}

// `path` leads to the item in the request, as in product.parts[2].
data Placed { path: Text, item: read Item }

fn placed_in(item: Item, path: Str) -> List<Placed> {
  claim result.map(each => each.item) == list_law.items_in(item)

  var placed: List<Placed> = [Placed { path, item }]
  if item is :assembled(work) | :repacked(work) {
    for index, part in work.parts { placed.append(placed_in(part, "{path}.parts[{index}]")) }
  }

  placed
}

fn has_blank_supplier(item: Item) -> Bool {
  claim result == list_law.is_declared_by_nobody(item)

  item is :bought(part) and part.declaration is some(declared) and names.is_blank(declared.supplier)
}

fn is_declared_as_uk(item: Item) -> Bool {
  item is :bought(part) and part.declaration?.origin == "UK"
}

fn has_no_work(item: Item) -> Bool { item is :assembled(work) and work.work_cost == 0 }

fn is_only_repacking(item: Item) -> Bool {
  claim result == list_law.is_only_repacking(item)

  item is :assembled(work)
    and sole_content(work.parts) is some(code)
    and not codes.differ_at(:subheading, code, work.code)
}

// Returns the code of the one thing that these items hold, or none if they hold more.
fn sole_content(items: [Item]) -> Code? {
  spec inputs = items.flat_map(item => list_law.contents(item))
  claim result == if inputs.size == 1 { some(inputs[0].code()) } else { none }

  [only] = items else return none
  if only is :repacked(box) { sole_content(box.parts) } else { only.code() }
}
