// What the register has to hold and to answer. It's never run: register.stet and sourcing.stet
// are proved to agree with it. Keep them apart, so that one slip can't change both.
import time { Date }
import ./list_law
import ./parts { Declaration, Item, Part, Source }
import ./register { Entry, Register }
import ./sourcing { Answer, Answers, Lapse }

pub spec fn covers(declared: Declaration, day: Date) -> Bool {
  declared.valid_from <= day <= declared.valid_until
}

// This is what's filed under a supplier's part number, unless it has been withdrawn.
pub spec fn in_force(register: Register, supplier: Str, number: Str, id: Str) -> Declaration? {
  if register.withdrawals.row(id) is none {
    register.by_source.row((supplier, number, id))
  } else {
    none
  }
}

// Each declaration is filed under its supplier and all of its part numbers, and nothing else is.
pub spec fn is_filed_right(register: Register) -> Bool {
  every supplier: Text, number: Text, id: Text {
    register.by_source.row((supplier, number, id)) == to_be_filed(register, supplier, number, id)
  }
}

spec fn to_be_filed(register: Register, supplier: Text, number: Text, id: Text) -> Declaration? {
  entry = register.entries.row(id) else return none
  if is_for(entry, supplier, number) { entry.declaration } else { none }
}

pub spec fn is_for(entry: Entry, supplier: Text, number: Text) -> Bool {
  entry.declaration.supplier == supplier and any listed in entry.part_numbers { listed == number }
}

// No part has two origins on one day, so it never matters to its origin which renewal it uses.
pub spec fn is_consistent(register: Register) -> Bool {
  every supplier: Text, number: Text, one_id: Text, other_id: Text, day: Date {
    if in_force(register, supplier, number, one_id) is some(one)
        and in_force(register, supplier, number, other_id) is some(other)
        and covers(one, day)
        and covers(other, day) {
      one.origin == other.origin
    }
  }
}

// What a new declaration says of a part, no other says. So there's never a spare to outlast a
// withdrawal, and only those who may restore a declaration can undo one.
pub spec fn adds_no_copy(before: Register, after: Register, may_restore: Bool) -> Bool {
  every supplier: Text, number: Text, id: Text, other_id: Text {
    if before.by_source.row((supplier, number, id)) is none
        and after.by_source.row((supplier, number, id)) is some(new)
        and other_id != id
        and after.by_source.row((supplier, number, other_id)) == new {
      may_restore and before.withdrawals.row(other_id) is not none
    }
  }
}

// A reader can see where each name begins and ends.
pub spec fn has_clear_names(declared: Declaration, numbers: [Text]) -> Bool {
  is_clear(declared.supplier) and every number in numbers { is_clear(number) }
}

pub spec fn is_clear(name: Str) -> Bool {
  chars = name.char_list()
  chars.size >= 1 and list_law.is_visible(chars[0]) and list_law.is_visible(chars[chars.size - 1])
}

pub proof fn an_empty_register_is_sound() {
  claim is_filed_right(Register {}) and is_consistent(Register {})
}

// If two spans have any day in common, they have the later of their first days.
pub spec fn disagree(one: Declaration, other: Declaration) -> Bool {
  one.origin != other.origin and (covers(one, other.valid_from) or covers(other, one.valid_from))
}

pub spec fn conflicts_with(register: Register, id: Str, new: Declaration, numbers: [Text]) -> Bool {
  any number in numbers {
    in_force(register, new.supplier, number, id) is some(other) and disagree(new, other)
  }
}

// The supplier, the origin and both days are the same, whether or not it's withdrawn.
pub spec fn repeats(register: Register, id: Str, new: Declaration, numbers: [Text]) -> Bool {
  any number in numbers { register.by_source.row((new.supplier, number, id)) == new }
}

// Of those that are current, it's the one that ends last, and then the one that was registered
// first, whose id sorts first.
pub spec fn is_the_answer(answer: Answer, register: Register, source: Source, today: Date) -> Bool {
  match answer {
    :found(id, chosen) => in_force(register, source.supplier, source.part_number, id) == chosen
      and covers(chosen, today)
      and every other_id: Text {
        if in_force(register, source.supplier, source.part_number, other_id) is some(other)
            and covers(other, today) {
          other.valid_until < chosen.valid_until
            or (other.valid_until == chosen.valid_until and id <= other_id)
        }
      }
    :lacking(given) => given == lapse(register, source, today) and every id: Text {
      if in_force(register, source.supplier, source.part_number, id) is some(other) {
        not covers(other, today)
      }
    }
  }
}

spec fn lapse(register: Register, source: Source, today: Date) -> Lapse {
  Source { supplier, part_number } = source
  was_withdrawn = any id: Text {
    register.by_source.row((supplier, part_number, id)) is some(declared)
      and register.withdrawals.row(id) is not none
      and covers(declared, today)
  }

  has_ended = any id: Text {
    in_force(register, supplier, part_number, id) is some(declared) and declared.valid_until < today
  }

  is_to_come = any id: Text {
    in_force(register, supplier, part_number, id) is some(declared) and today < declared.valid_from
  }

  if was_withdrawn { return :withdrawn }
  if has_ended { :expired } else if is_to_come { :not_yet_valid } else { :missing }
}

pub spec fn are_the_answers(
  answers: Answers,
  register: Register,
  product: Item,
  today: Date,
) -> Bool {
  every part in list_law.parts_in(product) {
    if part.source is some(source) {
      answers.get(source) is some(answer) and is_the_answer(answer, register, source, today)
    }
  }
}

pub spec fn declaration_of(part: Part, answers: Answers) -> Declaration? {
  source = part.source else return part.declaration
  if answers.get(source) is some(:found(_, registered)) { registered } else { none }
}
