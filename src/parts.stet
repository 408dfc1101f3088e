// What clerks submit: a nested parts list, with costs and suppliers' declarations.
import json { Json }
import time { Date }
import ./codes { Code }
import ./duty_law
import ./list_law
import ./names
import ./trade { Country, Name }

pub const max_items = 1_000
pub const max_levels = 20

pub type Money = Decimal(2)  // Dirhams.

// Customs values even a part that came free. It also means that every share has a divisor.
pub type Price = Money where 0 < it <= 1_000_000_000
pub type WorkCost = Money where 0 <= it <= 1_000_000_000

// The clerk's own name for an item, by which a ruling refers to it. A ruling repeats it many times,
// and JSON would make each control character six times as long.
pub type ItemId = Text
  where 1 <= it.size <= 64 and it.bytes.all(c => c >= ' '),
    "must be 1 to 64 bytes, with no control characters"

// A supplier's own name for a part.
pub type PartNumber = ItemId where not names.is_only_spaces(it), "can't be blank"

// A typed declaration has just a Name, since older rulings have ones that are only spaces.
pub type Supplier = Name where not names.is_only_spaces(it), "can't be blank"

pub data Declaration { supplier: Name, origin: Country, valid_from: Date, valid_until: Date }
  where valid_from <= valid_until, "can't end before it begins"

pub fn Declaration.covers(self, day: Date) -> Bool { @valid_from <= day <= @valid_until }

// What a part's declaration is found by in the register.
pub data Source { supplier: Supplier, part_number: PartNumber }

pub data Part {
  id: ItemId,
  code: Code,
  cost: Price,
  declaration: Declaration? = none,
  source: Source? = none,
} where declaration is none or source is none, "can't have both a declaration and a source"

pub data Work {
  id: ItemId,
  code: Code,
  work_cost: WorkCost,  // What this step adds to the cost of its parts.
  parts: List<Item>,
} where not parts.is_empty(), "needs at least one part"

pub type Item = bought(Part) | assembled(Work) | repacked(Work)

// A clerk sets every field of these, and a ruling shows them as they were submitted.
pub Item is Json { tag = :member("kind") }
pub Part is Json
pub Declaration is Json
pub Work is Json

pub fn Item.id(self) -> Str {
  // The claims about rulings call this too.
  claim if self is :bought(part) { result == part.id }
  claim if self is :assembled(work) | :repacked(work) { result == work.id }

  match self {
    :bought(part) => part.id
    :assembled(work) | :repacked(work) => work.id
  }
}

pub fn Item.code(self) -> Code {
  // The claims about duty call this too.
  claim if self is :bought(part) { result == part.code }
  claim if self is :assembled(work) | :repacked(work) { result == work.code }

  match self {
    :bought(part) => part.code
    :assembled(work) | :repacked(work) => work.code
  }
}

// What duty is charged on: every part and all work, including repacking.
pub fn Item.customs_value(self) -> Money {
  claim result >= 0
  claim result.units == duty_law.value_in_fils(self)

  match self {
    :bought(part) => part.cost
    :assembled(work) | :repacked(work) =>
      work.work_cost + work.parts.sum(part => part.customs_value())
  }
}

pub fn Item.bought_parts(self) -> List<Part> {
  claim result == list_law.parts_in(self)

  match self {
    :bought(part) => [part]
    :assembled(work) | :repacked(work) => work.parts.flat_map(part => part.bought_parts())
  }
}

pub type Flaw =
  | repeated_id
  | too_many_items
  | too_many_levels
  | blank_name
  | declared_as_uk
  | only_repacking
  | no_work

// `path` leads to the item in the request, as in product.parts[2].
pub data InvalidList { flaw: Flaw, path: Text }

// Checks what the types can't, since it's about the list as a whole.
pub fn validate(product: Item) {
  // A ruling names items by their ids, so no two may share one.
  claim succeeds
    == (ids_in(product).all_distinct(id => id)
      and ids_in(product).size <= 1_000
      and fits_in(20, product))

  var seen = Set<Text>()
  validate_item(product, "product", 1, edit seen)
}

fn validate_item(item: Item, path: Str, level: Int, edit seen: Set<Text>) {
  claim if succeeds { seen.keys() == (old seen).keys() + ids_in(item) }
  claim succeeds
    == (((old seen).keys() + ids_in(item)).all_distinct(id => id)
      and (old seen).size + ids_in(item).size <= max_items
      and fits_in(max_levels - level + 1, item))

  if level > max_levels { fail InvalidList { flaw: :too_many_levels, path } }
  if seen.size >= max_items { fail InvalidList { flaw: :too_many_items, path } }
  if seen.has(item.id()) { fail InvalidList { flaw: :repeated_id, path } }

  seen.add(item.id())
  match item {
    :bought(_) => {}
    :assembled(work) | :repacked(work) => for index, part in work.parts {
      invariant seen.keys()
        == (old seen).keys() + [work.id] + work.parts[..index].flat_map(each => ids_in(each))
      invariant seen.size <= max_items
      invariant every each in work.parts[..index] { fits_in(max_levels - level, each) }

      validate_item(part, "{path}.parts[{index}]", level + 1, edit seen)
    }
  }
}

spec fn ids_in(item: Item) -> [Text] {
  match item {
    :bought(part) => [part.id]
    :assembled(work) | :repacked(work) => [work.id] + work.parts.flat_map(part => ids_in(part))
  }
}

spec fn fits_in(levels: Int, item: Item) -> Bool {
  levels >= 1 and match item {
    :bought(_) => true
    :assembled(work) | :repacked(work) => every part in work.parts { fits_in(levels - 1, part) }
  }
}
