// The law of origin, in exact arithmetic. It's never run: origin.stet is proved to agree with it.
// Keep the two apart, so that one slip can't change both.
import ./codes { Code }
import ./origin { Terms }
import ./parts { Item, Part, Work }
import ./trade { Country, Rule }

pub spec data Facts { code: Code, fils: Int, origin: Country?, is_local: Bool }

// Nothing here reads the code or the cost of a repacked item.
pub spec fn judge(item: Item, terms: Terms) -> [Facts] {
  match item {
    :bought(part) => [judge_part(part, terms)]
    :assembled(work) => [
      judge_assembly(work, work.parts.flat_map(part => judge(part, terms)), terms),
    ]
    :repacked(work) => work.parts.flat_map(part => judge(part, terms))
  }
}

pub spec fn has_origin(product: Item, terms: Terms, country: Country) -> Bool {
  contents = judge(product, terms)
  contents.size > 0 and every facts in contents { facts.origin == country }
}

pub spec fn judge_part(part: Part, terms: Terms) -> Facts {
  if part.declaration is some(declared)
      and declared.valid_from <= terms.today <= declared.valid_until {
    is_local = declared.origin == "AE" or terms.agreement.cumulates_with.has(declared.origin)
    Facts { code: part.code, fils: part.cost.units, origin: declared.origin, is_local }
  } else {
    Facts { code: part.code, fils: part.cost.units, origin: none, is_local: false }
  }
}

pub spec fn judge_assembly(work: Work, inputs: [Facts], terms: Terms) -> Facts {
  fils = work.work_cost.units + inputs.sum(input => input.fils)
  if terms.rule_for(work.code) is some(found) and satisfies(found.entry, work, inputs) {
    Facts { code: work.code, fils, origin: "AE", is_local: true }
  } else {
    Facts { code: work.code, fils, origin: none, is_local: false }
  }
}

spec fn satisfies(rule: Rule, work: Work, inputs: [Facts]) -> Bool {
  total = work.work_cost.units + inputs.sum(input => input.fils)
  local = work.work_cost.units + inputs.sum(input => if input.is_local { input.fils } else { 0 })
  has_share = rule.min_local_share is some(share) and local * 10_000 >= total * share.units
  has_change = rule.code_change is some(level) and every input in inputs {
    input.is_local or input.code.bytes[..level.digits] != work.code.bytes[..level.digits]
  }

  has_two_tests = rule.min_local_share is not none and rule.code_change is not none
  if has_two_tests and rule.needs is :both {
    has_share and has_change
  } else {
    has_share or has_change
  }
}

// Putting any of an assembly's parts in a box leaves its judgment exactly as it was.
pub proof fn a_box_changes_nothing(
  loose: Work,
  boxed: Work,
  box: Work,
  before: [Item],
  after: [Item],
  terms: Terms,
) {
  require loose.code == boxed.code, loose.work_cost == boxed.work_cost
  require loose.parts == before + box.parts + after
  require boxed.parts == before + [Item.repacked(box)] + after

  claim judge(:assembled(boxed), terms) == judge(:assembled(loose), terms)
}
