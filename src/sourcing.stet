// Finds the registered declaration that each part with a source uses.
import time { Date }
import ./parts { Declaration, Item, Part, Source }
import ./register { Register }
import ./register_law

// Why a source has no declaration that can be used.
pub type Lapse = withdrawn | expired | not_yet_valid | missing

pub type Answer = found(id: Text, declaration: Declaration) | lacking(Lapse)

// What the register says about one list's sources. Every agreement is judged by the same answers.
pub type Answers = Map<Source, Answer>

pub fn look_up_all(register: Register, product: Item, today: Date) -> Answers {
  claim register_law.are_the_answers(result, register, product, today)

  var answers = Answers()
  for part in product.bought_parts() {
    source = part.source else continue
    if not answers.has(source) { answers[source] = look_up(register, source, today) }
  }

  answers
}

data Candidate { id: Text, declaration: Declaration, is_withdrawn: Bool }

fn look_up(register: Register, source: Source, today: Date) -> Answer {
  claim register_law.is_the_answer(result, register, source, today)

  candidates = candidates_for(register, source)

  // They're in the order that they were registered, and the first of several that tie is taken.
  usable = candidates.filter(each => not each.is_withdrawn and each.declaration.covers(today))
  if usable.max_by(each => each.declaration.valid_until.day_number()) is some(chosen) {
    return :found(chosen.id, chosen.declaration)
  }

  :lacking(lapse_of(candidates, today))
}

fn candidates_for(register: Register, source: Source) -> List<Candidate> {
  claim every each in result {
    register.by_source.row((source.supplier, source.part_number, each.id)) == each.declaration
      and each.is_withdrawn == (register.withdrawals.row(each.id) is not none)
  }

  claim every id: Text {
    if register.by_source.row((source.supplier, source.part_number, id)) is not none {
      any each in result { each.id == id }
    }
  }

  claim every later in 0..result.size, earlier in 0..later { result[earlier].id < result[later].id }

  filed = register.by_source.all().under((source.supplier, source.part_number)).to_list()
  prove every ((supplier, number, _), _) in filed {
    supplier == source.supplier and number == source.part_number
  }

  prove every later in 0..filed.size, earlier in 0..later { filed[earlier].0 < filed[later].0 }
  prove every later in 0..filed.size, earlier in 0..later { filed[earlier].0.2 < filed[later].0.2 }
  filed.map((((_, _, id), declaration)) => {
    Candidate { id, declaration, is_withdrawn: register.withdrawals.has(id) }
  })
}

fn lapse_of(candidates: [Candidate], today: Date) -> Lapse {
  if candidates.any(each => each.is_withdrawn and each.declaration.covers(today)) {
    :withdrawn
  } else if candidates.any(each => not each.is_withdrawn and each.declaration.valid_until < today) {
    :expired
  } else if candidates.any(each => not each.is_withdrawn and each.declaration.valid_from > today) {
    :not_yet_valid
  } else {
    :missing
  }
}

// Returns none if the part has no source.
pub fn answer_for(part: Part, answers: Answers) -> read Answer? { answers.get(try part.source) }

// The one that was typed on the part, or else the registered one that it uses.
pub fn declaration_for(part: Part, answers: Answers) -> read Declaration? {
  claim result == register_law.declaration_of(part, answers)

  if part.declaration is some(typed) { return typed }
  :found(_, registered) = try answer_for(part, answers) else return none
  registered
}
