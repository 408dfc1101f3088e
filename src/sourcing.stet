// Finds the registered declaration that each part with a source uses.
import time { Date }
import ./parts { Declaration, Item, Part, Source, Standing }
import ./register { Filed, Register }
import ./register_law

// Why a source has no declaration that can be used.
pub type Lapse = Standing where it is not :current

pub type Answer = found(id: Text, declaration: Declaration) | lacking(Lapse)

// What the register says about one list's sources. Every agreement is judged by the same answers.
pub type Answers = Map<Source, Answer>

pub fn look_up_all(register: Register, product: Item, today: Date) -> Answers {
  claim register_law.are_the_answers(result, register, product, today)

  var answers = Answers()
  for part in product.bought_parts() {
    source = part.source else continue
    if not answers.has(source) { answers[source] = look_up(register, source, today) }
  }

  answers
}

fn look_up(register: Register, source: Source, today: Date) -> Answer {
  claim register_law.is_the_answer(result, register, source, today)

  filed = register.filed_under(source.supplier, source.part_number)

  // They're in the order that they were registered, and the first of several that tie is taken.
  var usable = List<Filed>()
  for done, each in filed {
    invariant usable == filed[..done].filter(
      one => one.declaration.covers(today) and register.withdrawals.row(one.id) is none
    )

    if each.declaration.covers(today) and not register.is_withdrawn(each.id) { usable.push(each) }
  }

  if usable.max_by(each => each.declaration.valid_until.day_number()) is some(chosen) {
    return :found(chosen.id, chosen.declaration)
  }

  // None can be used, so any that covers today has been withdrawn.
  if filed.any(each => each.declaration.covers(today)) { return :lacking(:withdrawn) }
  if has_in_force(register, filed, :expired, today) { return :lacking(:expired) }
  if has_in_force(register, filed, :not_yet_valid, today) { return :lacking(:not_yet_valid) }
  :lacking(:missing)
}

fn has_in_force(register: Register, filed: [Filed], standing: Standing, today: Date) -> Bool {
  claim result == any each in filed {
    each.declaration.standing_on(today) == standing and register.withdrawals.row(each.id) is none
  }

  filed.any(
    each => each.declaration.standing_on(today) == standing and not register.is_withdrawn(each.id)
  )
}

// Returns none if the part has no source.
pub fn answer_for(part: Part, answers: Answers) -> read Answer? { answers.get(try part.source) }

// The one that was typed on the part, or else the registered one that it uses.
pub fn declaration_for(part: Part, answers: Answers) -> read Declaration? {
  claim result == register_law.declaration_of(part, answers)

  if part.declaration is some(typed) { return typed }
  :found(_, registered) = try answer_for(part, answers) else return none
  registered
}
