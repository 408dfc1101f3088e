// law.stet says what a tolerance forgives. This proves that it forgives no more than a specialist
// meant, and that it never counts against a product.
part of law

// With no tolerance, or one of 0, every foreign input has to change its code.
pub proof fn zero_forgives_nothing(work: Work, inputs: [Facts], terms: Terms) {
  require (terms.rule_for(work.code)?.entry.tolerance else 0) == 0

  claim judge_assembly(work, inputs, terms).grounds is :assembled(trial)
    and trial.tolerated_fils is none
    and if trial.rule?.entry.code_change is some(level) {
      trial.has_change
        == inputs.all(input => input.is_local or not agree_at(level, input.code, work.code))
    }
}

// Only the total decides a change of code, and no part is forgiven without being reported.
pub proof fn the_total_decides(work: Work, terms: Terms) {
  claim every facts in judge(:assembled(work), terms) {
    if facts.grounds is :assembled(trial) and trial.rule?.entry.code_change is some(level) {
      total = unchanged_fils(trial.inputs, level, work.code)
      is_within = total * 10_000 <= facts.fils * (trial.rule?.entry.tolerance?.units else 0)
      is_needed = any input in trial.inputs {
        not input.is_local and agree_at(level, input.code, work.code)
      }

      trial.has_change == is_within
        and if is_within and is_needed {
          trial.tolerated_fils == total
        } else {
          trial.tolerated_fils is none
        }
    }
  }

  nothing_is_free(:repacked(work), terms)
}

pub proof fn nothing_is_free(item: Item, terms: Terms) {
  claim judge(item, terms).size > 0 and every facts in judge(item, terms) { facts.fils > 0 }

  if item is :assembled(work) | :repacked(work) {
    prove every part in work.parts {
      judge(part, terms).size > 0 and every facts in judge(part, terms) { facts.fils > 0 }
    } by {
      nothing_is_free(part, terms)
    }
  }
}

// The two rules are the same, except that a tolerance may have been added or raised.
pub spec fn is_as_tolerant(after: Rule?, before: Rule?) -> Bool {
  earlier = before else return after is none
  after is some(later)
    and Rule { ..later, tolerance: none } == Rule { ..earlier, tolerance: none }
    and (later.tolerance else 0) >= (earlier.tolerance else 0)
}

spec fn are_as_tolerant(after: Terms, before: Terms) -> Bool {
  identical(after, Terms { ..before, rules: after.rules }) and every prefix: Text {
    is_as_tolerant(after.rules.row((after.id, prefix)), before.rules.row((before.id, prefix)))
  }
}

pub proof fn more_tolerance_keeps_origin(product: Item, before: Terms, after: Terms) {
  require are_as_tolerant(after, before)

  claim if has_origin(product, before, "AE") { has_origin(product, after, "AE") }

  no_item_fares_worse(product, before, after)
}

pub proof fn the_same_rule_governs(code: Code, before: Terms, after: Terms) {
  require are_as_tolerant(after, before)

  claim is_as_tolerant(after.rule_for(code)?.entry, before.rule_for(code)?.entry)

  // The code that matched before still has a rule.
  if before.rule_for(code) is some(found) {
    prove found.prefix == code[..found.prefix.size]
    prove after.rules.has((after.id, code[..found.prefix.size]))
  }
}

spec fn fares_as_well(after: Facts, before: Facts) -> Bool {
  after.code == before.code
    and after.fils == before.fils
    and before.fils > 0
    and (after.is_local or not before.is_local)
    and (after.origin == "AE" or before.origin != "AE")
}

spec fn all_fare_as_well(after: [Facts], before: [Facts]) -> Bool {
  after.size == before.size and every at in 0..before.size { fares_as_well(after[at], before[at]) }
}

proof fn no_item_fares_worse(item: Item, before: Terms, after: Terms) {
  require are_as_tolerant(after, before)

  claim judge(item, before).size > 0 and all_fare_as_well(judge(item, after), judge(item, before))

  if item is :assembled(work) | :repacked(work) {
    prove every part in work.parts {
      judge(part, before).size > 0 and all_fare_as_well(judge(part, after), judge(part, before))
    } by {
      no_item_fares_worse(part, before, after)
    }

    no_input_fares_worse(work.parts, before, after)
    earlier = work.parts.flat_map(part => judge(part, before))
    later = work.parts.flat_map(part => judge(part, after))
    no_assembly_fares_worse(work, earlier, later, before, after)
  }
}

proof fn no_input_fares_worse(items: [Item], before: Terms, after: Terms) {
  require every item in items { all_fare_as_well(judge(item, after), judge(item, before)) }

  claim all_fare_as_well(
    items.flat_map(item => judge(item, after)),
    items.flat_map(item => judge(item, before)),
  )

  if items.size > 0 { no_input_fares_worse(items[..items.size - 1], before, after) }
}

proof fn no_assembly_fares_worse(
  work: Work,
  earlier: [Facts],
  later: [Facts],
  before: Terms,
  after: Terms,
) {
  require are_as_tolerant(after, before), earlier.size > 0, all_fare_as_well(later, earlier)

  claim fares_as_well(judge_assembly(work, later, after), judge_assembly(work, earlier, before))

  the_same_rule_governs(work.code, before, after)
  no_total_gets_worse(earlier, later, work.code)
}

proof fn no_total_gets_worse(earlier: [Facts], later: [Facts], code: Code) {
  require all_fare_as_well(later, earlier)

  claim later.sum(input => input.fils) == earlier.sum(input => input.fils)
  claim later.sum(input => if input.is_local { input.fils } else { 0 })
    >= earlier.sum(input => if input.is_local { input.fils } else { 0 })
  claim every level: Level {
    unchanged_fils(later, level, code) <= unchanged_fils(earlier, level, code)
  }

  if earlier.size > 0 {
    no_total_gets_worse(earlier[..earlier.size - 1], later[..later.size - 1], code)
  }
}
