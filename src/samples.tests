// Short ways for tests to write a parts list and an agreement.
import time { Date }
import server/store
import ./codes { Code, Schedules }
import ./origin { Terms }
import ./parts { Declaration, Item, ItemId, Part, Price, Source, Work, WorkCost }
import ./register { Entry }
import ./sourcing { Answers }
import ./trade { Agreement, Country, Rule, Share }

pub fn undeclared(id: ItemId, code: Code, cost: Price) -> Item { :bought(Part { id, code, cost }) }

// The declaration is good for all of one year.
pub fn declared(id: ItemId, code: Code, cost: Price, origin: Country, year: Int = 2027) -> Item {
  declaration = Declaration {
    supplier: "Acme",
    origin,
    valid_from: Date { year, month: 1, day: 1 },
    valid_until: Date { year, month: 12, day: 31 },
  }

  :bought(Part { id, code, cost, declaration })
}

pub const gulf_m1 = Source { supplier: "Gulf Motors", part_number: "M-1" }

pub fn sourced(id: ItemId, code: Code, cost: Price, source: Source = gulf_m1) -> Item {
  :bought(Part { id, code, cost, source })
}

pub fn assembled(id: ItemId, code: Code, work_cost: WorkCost, items: List<Item>) -> Item {
  :assembled(Work { id, code, work_cost, parts: items })
}

pub fn repacked(id: ItemId, code: Code, work_cost: WorkCost, items: List<Item>) -> Item {
  :repacked(Work { id, code, work_cost, parts: items })
}

pub const forty_percent = Rule { min_local_share: 40, rate: 0 }
pub const new_heading = Rule { code_change: :heading, rate: 0 }

pub fn tolerant(tolerance: Share) -> Rule { Rule { ..new_heading, tolerance } }

// A day as counted from 1 March 2027, when every test begins.
pub fn day(number: Int) -> Date {
  Date { year: 2027, month: 3, day: 1 }.plus_days(number) else panic("that's a date")
}

// It's from Gulf Motors, for M-1.
pub fn entry(origin: Country, first_day: Int, last_day: Int) -> Entry {
  Entry {
    declaration: Declaration {
      supplier: "Gulf Motors",
      origin,
      valid_from: day(first_day),
      valid_until: day(last_day),
    },
    part_numbers: ["M-1"],
    entered_by: "carl",
    entered_at: Moment.epoch(),
  }
}

// An agreement with India, whose parts count as local, on 1 March 2027.
pub fn india(entries: [(Text, Rule)]) -> Terms {
  var rules: Schedules<Rule> = store.Table()
  for (prefix, rule) in entries { rules.put(("india", prefix), rule) }
  agreement = Agreement { name: "India", destinations: ["IN"], cumulates_with: ["IN"] }
  Terms { id: "india", agreement, rules, answers: Frozen.of(Answers()), today: day(0) }
}
