// The law of origin, in exact arithmetic. It's never run: origin.stet is proved to agree with it.
// Keep the two apart, so that one slip can't change both.
part fair_tolerance

import ./codes { Code, Level, Match }
import ./origin { Terms }
import ./parts { Item, Part, Standing, Work }
import ./register_law
import ./trade { Country, Rule }

pub spec data Facts {
  id: Text,
  code: Code,
  fils: Int,
  origin: Country?,
  is_local: Bool,
  grounds: Grounds,
}

pub spec type Grounds = bought(Standing) | assembled(Trial)

// How an assembly fared under its rule. A test that the rule doesn't have is none.
pub spec data Trial {
  inputs: [Facts],
  local_fils: Int,
  rule: Match<Rule>?,
  has_share: Bool?,
  has_change: Bool?,
  tolerated_fils: Int?,
}

// Nothing here reads the code or the cost of a repacked item.
pub spec fn judge(item: Item, terms: Terms) -> [Facts] {
  match item {
    :bought(part) => [judge_part(part, terms)]
    :assembled(work) => [
      judge_assembly(work, work.parts.flat_map(part => judge(part, terms)), terms),
    ]
    :repacked(work) => work.parts.flat_map(part => judge(part, terms))
  }
}

pub spec fn has_origin(product: Item, terms: Terms, country: Country) -> Bool {
  contents = judge(product, terms)
  contents.size > 0 and every facts in contents { facts.origin == country }
}

pub spec fn judge_part(part: Part, terms: Terms) -> Facts {
  foreign = Facts {
    id: part.id,
    code: part.code,
    fils: part.cost.units,
    origin: none,
    is_local: false,
    grounds: :bought(why_undeclared(part, terms)),
  }

  declared = register_law.declaration_of(part, terms.answers.value) else return foreign
  if declared.valid_from <= terms.today <= declared.valid_until {
    is_local = declared.origin == "AE" or terms.agreement.cumulates_with.has(declared.origin)
    Facts { ..foreign, origin: declared.origin, is_local, grounds: :bought(:current) }
  } else if declared.valid_until < terms.today {
    Facts { ..foreign, grounds: :bought(:expired) }
  } else {
    Facts { ..foreign, grounds: :bought(:not_yet_valid) }
  }
}

spec fn why_undeclared(part: Part, terms: Terms) -> Standing {
  source = part.source else return :missing
  match terms.answers.value.get(source) {
    some(:lacking(:withdrawn)) => :withdrawn
    some(:lacking(:expired)) => :expired
    some(:lacking(:not_yet_valid)) => :not_yet_valid
    _ => :missing
  }
}

pub spec fn judge_assembly(work: Work, inputs: [Facts], terms: Terms) -> Facts {
  fils = work.work_cost.units + inputs.sum(input => input.fils)
  local_fils =
    work.work_cost.units + inputs.sum(input => if input.is_local { input.fils } else { 0 })
  rule = terms.rule_for(work.code)
  has_share: Bool? = if rule?.entry.min_local_share is some(share) {
    local_fils * 10_000 >= fils * share.units
  } else {
    none
  }

  tolerated_fils = tolerated(rule?.entry, inputs, work.code, fils)
  has_change: Bool? = if rule?.entry.code_change is some(level) {
    tolerated_fils is not none
      or every input in inputs { input.is_local or not agree_at(level, input.code, work.code) }
  } else {
    none
  }

  originates = rule is some(found) and satisfies(found.entry, has_share == true, has_change == true)
  Facts {
    id: work.id,
    code: work.code,
    fils,
    origin: if originates { "AE" } else { none },
    is_local: originates,
    grounds: :assembled(Trial { inputs, local_fils, rule, has_share, has_change, tolerated_fils }),
  }
}

// What's forgiven of an assembly that's worth `fils`. It's all or nothing.
spec fn tolerated(rule: Rule?, inputs: [Facts], code: Code, fils: Int) -> Int? {
  level = rule?.code_change else return none
  tolerance = rule?.tolerance else return none
  total = unchanged_fils(inputs, level, code)
  if total > 0 and total * 10_000 <= fils * tolerance.units { total } else { none }
}

// The value of the foreign inputs that don't make a change of code.
spec fn unchanged_fils(inputs: [Facts], level: Level, code: Code) -> Int {
  inputs.sum(input => if not input.is_local and agree_at(level, input.code, code) {
    input.fils
  } else {
    0
  })
}

// This has its own numbers of digits, so that a slip in Level's is caught.
pub spec fn agree_at(level: Level, a: Code, b: Code) -> Bool {
  match level {
    :chapter => a.bytes[..2] == b.bytes[..2]
    :heading => a.bytes[..4] == b.bytes[..4]
    :subheading => a.bytes[..6] == b.bytes[..6]
  }
}

spec fn satisfies(rule: Rule, has_share: Bool, has_change: Bool) -> Bool {
  has_two_tests = rule.min_local_share is not none and rule.code_change is not none
  if has_two_tests and rule.needs is :both {
    has_share and has_change
  } else {
    has_share or has_change
  }
}

// Putting any of an assembly's parts in a box leaves its judgment exactly as it was.
pub proof fn a_box_changes_nothing(
  loose: Work,
  boxed: Work,
  box: Work,
  before: [Item],
  after: [Item],
  terms: Terms,
) {
  require loose.code == boxed.code, loose.work_cost == boxed.work_cost
  require loose.parts == before + box.parts + after
  require boxed.parts == before + [Item.repacked(box)] + after

  claim judge(:assembled(boxed), terms)
    == judge(:assembled(loose), terms).map(facts => Facts { ..facts, id: boxed.id })
}

// A part that uses a registered declaration is judged exactly as if that had been typed on it.
pub proof fn a_source_is_as_good_as_typing(sourced: Part, typed: Part, terms: Terms) {
  require typed.id == sourced.id, typed.code == sourced.code, typed.cost == sourced.cost
  require sourced.source is some(source)
    and terms.answers.value.get(source) is some(:found(_, registered))
    and typed.declaration == registered

  claim judge(:bought(sourced), terms) == judge(:bought(typed), terms)
}
