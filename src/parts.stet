// What clerks submit: a nested parts list, with costs and suppliers' declarations.
import json { Json }
import time { Date }
import ./codes { Code }
import ./duty_law
import ./list_law
import ./names
import ./trade { Country, Name }

pub type Money = Decimal(2)  // Dirhams.

// Customs values even a part that came free. It also means that every share has a divisor.
pub type Price = Money where 0 < it <= 1_000_000_000
pub type WorkCost = Money where 0 <= it <= 1_000_000_000

// The clerk's own name for an item, by which a ruling refers to it. A ruling repeats it many times,
// and JSON would make each control character six times as long.
pub type ItemId = Text
  where 1 <= it.size <= 64 and it.bytes.all(c => c >= ' '),
    "must be 1 to 64 bytes, with no control characters"

// A supplier's own name for a part.
pub type PartNumber = ItemId where not names.is_only_spaces(it), "can't be blank"

// A typed declaration has just a Name, since older rulings have ones that are only spaces.
pub type Supplier = Name where not names.is_only_spaces(it), "can't be blank"

pub data Declaration { supplier: Name, origin: Country, valid_from: Date, valid_until: Date }
  where valid_from <= valid_until, "can't end before it begins"

pub fn Declaration.covers(self, day: Date) -> Bool { @valid_from <= day <= @valid_until }

// How a part's declaration stands on some day.
pub type Standing = current | missing | not_yet_valid | expired | withdrawn

// This goes by its dates alone.
pub fn Declaration.standing_on(self, day: Date) -> Standing {
  if @covers(day) { :current } else if day < @valid_from { :not_yet_valid } else { :expired }
}

// What a part's declaration is found by in the register.
pub data Source { supplier: Supplier, part_number: PartNumber }

pub data Part {
  id: ItemId,
  code: Code,
  cost: Price,
  declaration: Declaration? = none,
  source: Source? = none,
} where declaration is none or source is none, "can't have both a declaration and a source"

pub data Work {
  id: ItemId,
  code: Code,
  work_cost: WorkCost,  // What this step adds to the cost of its parts.
  parts: List<Item>,
} where not parts.is_empty(), "needs at least one part"

pub type Item = bought(Part) | assembled(Work) | repacked(Work)

// A clerk sets every field of these, and a ruling shows them as they were submitted.
pub Item is Json { tag = :member("kind") }
pub Part is Json
pub Declaration is Json
pub Work is Json

pub fn Item.id(self) -> Str {
  // The claims about rulings call this too.
  claim if self is :bought(part) { result == part.id }
  claim if self is :assembled(work) | :repacked(work) { result == work.id }

  match self {
    :bought(part) => part.id
    :assembled(work) | :repacked(work) => work.id
  }
}

pub fn Item.code(self) -> Code {
  // The claims about duty call this too.
  claim if self is :bought(part) { result == part.code }
  claim if self is :assembled(work) | :repacked(work) { result == work.code }

  match self {
    :bought(part) => part.code
    :assembled(work) | :repacked(work) => work.code
  }
}

// What duty is charged on: every part and all work, including repacking.
pub fn Item.customs_value(self) -> Money {
  claim result >= 0
  claim result.units == duty_law.value_in_fils(self)

  match self {
    :bought(part) => part.cost
    :assembled(work) | :repacked(work) =>
      work.work_cost + work.parts.sum(part => part.customs_value())
  }
}

pub fn Item.bought_parts(self) -> List<Part> {
  claim result == list_law.parts_in(self)

  match self {
    :bought(part) => [part]
    :assembled(work) | :repacked(work) => work.parts.flat_map(part => part.bought_parts())
  }
}
