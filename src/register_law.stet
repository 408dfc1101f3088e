// What the register has to hold and to answer. It's never run: register.stet is proved to agree
// with it. Keep the two apart, so that one slip can't change both.
import time { Date }
import ./parts { Declaration }
import ./register { Register }

pub spec fn covers(declared: Declaration, day: Date) -> Bool {
  declared.valid_from <= day <= declared.valid_until
}

// This is what's filed under a supplier's part number, unless it has been withdrawn.
pub spec fn in_force(register: Register, supplier: Str, number: Str, id: Str) -> Declaration? {
  if register.withdrawals.row(id) is none {
    register.by_source.row((supplier, number, id))
  } else {
    none
  }
}

// If two spans have any day in common, they have the later of their first days.
pub spec fn disagree(one: Declaration, other: Declaration) -> Bool {
  one.origin != other.origin and (covers(one, other.valid_from) or covers(other, one.valid_from))
}

pub spec fn conflicts_with(register: Register, id: Str, new: Declaration, numbers: [Text]) -> Bool {
  any number in numbers {
    in_force(register, new.supplier, number, id) is some(other) and disagree(new, other)
  }
}
