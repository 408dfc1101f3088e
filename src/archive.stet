// Saves a ruling in its four tables, and reads it back.
import error
import ./parts { Item }
import ./ruling { Decision, Ruling }
import ./state { State }

pub fn save(edit state: State, id: Str, decision: Decision, product: Item) -> Ruling {
  claim state.summaries.row(id) == decision.summary and state.products.row(id) == product
  claim state.evidence.row(id) == decision.evidence
  claim every verdict in decision.verdicts {
    state.verdicts.row((id, verdict.agreement)) == verdict
  }

  claim result.id == id
    and result.summary == decision.summary
    and result.verdicts == decision.verdicts
    and result.evidence == decision.evidence
    and result.product == product

  Decision { summary, verdicts, evidence } = decision
  state.summaries.insert(id, summary)
  state.products.insert(id, product)
  state.evidence.insert(id, evidence)
  for verdict in verdicts { state.verdicts.insert((id, verdict.agreement), verdict) }

  Ruling { id, summary, verdicts, evidence, product }
}

pub fn load(state: State, id: Str) -> Ruling {
  summary = error.found(state.summaries.get(id))
  product = state.products.get(id) else panic("a ruling is saved in one change")
  verdicts = state.verdicts.all().under(id).values()
  Ruling { id, summary, verdicts, evidence: state.evidence.get(id), product }
}
