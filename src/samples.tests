// Short ways for tests to write a parts list.
import time { Date }
import ./codes { Code }
import ./parts { Declaration, Item, ItemId, Part, Price, Work, WorkCost }
import ./trade { Country }

pub fn undeclared(id: ItemId, code: Code, cost: Price) -> Item { :bought(Part { id, code, cost }) }

// The declaration is good for all of 2027.
pub fn declared(id: ItemId, code: Code, cost: Price, origin: Country) -> Item {
  declaration = Declaration {
    supplier: "Acme",
    origin,
    valid_from: Date { year: 2027, month: 1, day: 1 },
    valid_until: Date { year: 2027, month: 12, day: 31 },
  }

  :bought(Part { id, code, cost, declaration })
}

pub fn assembled(id: ItemId, code: Code, work_cost: WorkCost, items: List<Item>) -> Item {
  :assembled(Work { id, code, work_cost, parts: items })
}

pub fn repacked(id: ItemId, code: Code, work_cost: WorkCost, items: List<Item>) -> Item {
  :repacked(Work { id, code, work_cost, parts: items })
}
