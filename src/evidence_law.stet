// What a ruling has to say about its declarations. It's never run: evidence.stet is proved to agree
// with it. Keep the two apart, so that one slip can't change both.
import time { Date }
import ./evidence { Evidence, Use }
import ./list_law
import ./parts { Item, Part }
import ./register_law
import ./sourcing { Answers }
import ./trade { Agreement }

pub spec fn is_the_evidence(
  given: Evidence,
  product: Item,
  answers: Answers,
  agreement: Agreement?,
  today: Date,
) -> Bool {
  bought = list_law.parts_in(product)
  given.declarations_used == bought.filter_map(part => use_by(part, answers))
    and if agreement is some(giving) {
      is_first_to_end(given.evidence_until, bought, answers, giving, today)
    } else {
      given.evidence_until is none
    }
}

pub spec fn use_by(part: Part, answers: Answers) -> Use? {
  if part.source is some(source) and answers.get(source) is some(:found(id, declared)) {
    Use { item: part.id, declaration: id, origin: declared.origin }
  } else {
    none
  }
}

// Some part is local until that day, and none for less. It's none only if no part is local.
spec fn is_first_to_end(
  until: Date?,
  bought: [Part],
  answers: Answers,
  agreement: Agreement,
  today: Date,
) -> Bool {
  (until is none or any part in bought { local_until(part, answers, agreement, today) == until })
    and every part in bought {
      if local_until(part, answers, agreement, today) is some(last) {
        until is some(first) and first <= last
      }
    }
}

pub spec fn local_until(part: Part, answers: Answers, agreement: Agreement, today: Date) -> Date? {
  declared = register_law.declaration_of(part, answers) else return none
  is_local = declared.origin == "AE" or agreement.cumulates_with.has(declared.origin)
  if is_local and register_law.covers(declared, today) { declared.valid_until } else { none }
}
