// Saves a ruling in its four tables, and reads it back.
import error
import ./parts { Item }
import ./ruling { Decision, Ruling }
import ./state { State }

pub fn save(edit state: State, id: Str, decision: Decision, product: Item) -> Ruling {
  claim state.summaries.row(id) == decision.summary and state.products.row(id) == product
  claim state.evidence.row(id) == decision.evidence
  claim every verdict in decision.verdicts {
    state.verdicts.row((id, verdict.agreement)) == verdict
  }

  // No other ruling is touched.
  claim old state.summaries.row(id) is none and old state.products.row(id) is none
  claim state.summaries.differs_only_at(old state.summaries, id)
    and state.products.differs_only_at(old state.products, id)
    and state.evidence.differs_only_at(old state.evidence, id)
  claim every other: Text, agreement: Text {
    if other != id {
      state.verdicts.row((other, agreement)) == (old state.verdicts).row((other, agreement))
    }
  }

  claim result.id == id
    and result.summary == decision.summary
    and result.verdicts == decision.verdicts
    and result.evidence == decision.evidence
    and result.product == product

  Decision { summary, verdicts, evidence } = decision
  state.summaries.insert(id, summary)
  state.products.insert(id, product)
  state.evidence.insert(id, evidence)
  for verdict in verdicts { state.verdicts.insert((id, verdict.agreement), verdict) }

  Ruling { id, summary, verdicts, evidence, product }
}

pub fn load(state: State, id: Str) -> Ruling {
  summary = error.found(state.summaries.get(id))
  product = state.products.get(id) else panic("a ruling is saved in one change")
  verdicts = state.verdicts.all().under(id).values()
  Ruling { id, summary, verdicts, evidence: state.evidence.get(id), product }
}
