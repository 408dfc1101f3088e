// explain_law.stet says which items are named as blockers. This proves that its answer is of use to
// a clerk, who would otherwise chase a supplier for nothing.
part of explain_law

pub proof fn each_blocker_is_in_the_way(product: Item, terms: Terms) {
  claim every named in blockers(law.judge(product, terms)) {
    any facts in law.judge(product, terms) { spoils(named, facts) }
  }

  blame_inside_is_fair(product, terms)
}

// One of a product's contents isn't from home, and the blocker is that item or holds it back.
spec fn spoils(named: Blame, facts: Facts) -> Bool {
  is_itself = named.id == facts.id and named.assembly is none and named.prevents == [:origin]
  facts.origin != "AE" and (is_itself or holds_back(named, facts))
}

// This assembly has no origin, and nor has any between it and the blocker.
spec fn holds_back(named: Blame, assembly: Facts) -> Bool {
  :assembled(trial) = assembly.grounds else return false
  assembly.origin is none and any input in trial.inputs {
    not input.is_local
      and ((named.id == input.id
          and named.assembly == assembly.id
          and prevents_failed_tests(named, trial))
        or holds_back(named, input))
  }
}

spec fn prevents_failed_tests(named: Blame, trial: Trial) -> Bool {
  named.prevents.size > 0 and every prevented in named.prevents {
    match prevented {
      :local_share => trial.has_share == false
      :code_change => trial.has_change == false
      :origin => false
    }
  }
}

spec fn is_fair_inside(facts: Facts) -> Bool {
  if facts.origin == "AE" { return facts.is_local }
  every named in blockers_inside(facts) { holds_back(named, facts) }
}

proof fn blame_inside_is_fair(item: Item, terms: Terms) {
  claim every facts in law.judge(item, terms) { is_fair_inside(facts) }

  if item is :assembled(work) | :repacked(work) {
    prove every part in work.parts {
      every facts in law.judge(part, terms) { is_fair_inside(facts) }
    } by {
      blame_inside_is_fair(part, terms)
    }

    inputs = work.parts.flat_map(part => law.judge(part, terms))
    an_assembly_is_fair(work, inputs, terms)
  }
}

proof fn an_assembly_is_fair(work: Work, inputs: [Facts], terms: Terms) {
  require every input in inputs { is_fair_inside(input) }

  claim is_fair_inside(law.judge_assembly(work, inputs, terms))

  facts = law.judge_assembly(work, inputs, terms)
  if facts.grounds is :assembled(trial) and facts.origin is none {
    prove every input in inputs {
      every named in blame_input(input, facts, trial) { holds_back(named, facts) }
    }
  }
}

// If an assembly misses its rule, at least one of its parts is named.
pub proof fn a_missed_rule_has_a_cause(work: Work, terms: Terms) {
  claim every facts in law.judge(:assembled(work), terms) {
    if facts.origin is none and terms.rule_for(work.code) is not none {
      blockers_inside(facts).size > 0
    }
  }

  // Local parts alone meet any share and any change of code, so some input is foreign.
  inputs = work.parts.flat_map(part => law.judge(part, terms))
  law.nothing_is_free(:repacked(work), terms)
  assembly = law.judge_assembly(work, inputs, terms)
  if assembly.grounds is :assembled(trial) and assembly.origin is none and trial.rule is not none {
    prove any input in inputs { tests_prevented(input, assembly, trial).size > 0 }
    prove any input in inputs { blame_input(input, assembly, trial).size > 0 }
    prove blockers_inside(assembly).size > 0
  }
}
