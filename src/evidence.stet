// Which declarations a ruling rests on, and until when.
import json { Json }
import time { Date }
import server/store
import ./evidence_law
import ./parts { Item, Part }
import ./register { Register }
import ./sourcing { Answers }
import ./trade { Agreement, Country }

// An item's use of a registered declaration. Both are named by their ids.
pub data Use { item: Text, declaration: Text, origin: Country }
pub Use is Json

pub data Evidence { declarations_used: List<Use>, evidence_until: Date? }

pub fn Evidence.has_withdrawn(self, register: Register) -> Bool {
  claim result
    == any used in @declarations_used { register.withdrawals.row(used.declaration) is not none }

  @declarations_used.any(used => register.is_withdrawn(used.declaration))
}

pub data EvidenceIndexes { declaration: store.Index<Text> }

pub EvidenceIndexes is store.Indexes<Text, Evidence> {
  fn add_keys(edit self, _ruling: Text, evidence: Evidence) {
    for used in evidence.declarations_used { @declaration.add(used.declaration) }
  }
}

// `agreement` is the one that gives the ruling's duty, if any does.
pub fn gather(product: Item, answers: Answers, agreement: Agreement?, today: Date) -> Evidence {
  claim evidence_law.is_the_evidence(result, product, answers, agreement, today)

  bought = product.bought_parts()
  Evidence {
    declarations_used: bought.filter_map(part => use_by(part, answers)),
    evidence_until: if agreement is some(giving) {
      bought.filter_map(part => local_until(part, answers, giving, today)).min()
    } else {
      none
    },
  }
}

fn use_by(part: Part, answers: Answers) -> Use? {
  :found(id, declared) = try sourcing.answer_for(part, answers) else return none
  Use { item: part.id, declaration: id, origin: declared.origin }
}

// Returns none unless the part counts as local today.
fn local_until(part: Part, answers: Answers, agreement: Agreement, today: Date) -> Date? {
  declared = try sourcing.declaration_for(part, answers)
  is_local = declared.covers(today) and agreement.counts_as_local(declared.origin)
  if is_local { declared.valid_until } else { none }
}
