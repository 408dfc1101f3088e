// What a verdict has to report about a judgment. It's never run: explain.stet is proved to agree
// with it. Keep the two apart, so that one slip can't change both.
part fair_blame

import ./duty { Verdict }
import ./explain { Blocker, Finding, Reason, Test }
import ./law { Facts, Trial }
import ./origin { Terms }
import ./parts { Item, Money, Work }
import ./trade { Country }

pub spec fn is_explained_right(given: Verdict, product: Item, terms: Terms) -> Bool {
  contents = law.judge(product, terms)
  given.blockers.map(blame_of)
      == (if given.outcome is :not_originating { blockers(contents) } else { [] })
    and are_the_findings(given.assemblies, contents)
    and every country: Country {
      (given.origin == country) == law.has_origin(product, terms, country)
    }
}

// There's one for each assembly, however deep it is, and each comes before its subassemblies'.
pub spec fn are_the_findings(findings: [Finding], contents: [Facts]) -> Bool {
  assemblies = contents.flat_map(facts => assemblies_in(facts))
  findings.size == assemblies.size
    and every at in 0..findings.size { is_finding_on(findings[at], assemblies[at]) }
}

pub spec fn assemblies_in(facts: Facts) -> [Facts] {
  match facts.grounds {
    :bought(_) => []
    :assembled(trial) => [facts] + trial.inputs.flat_map(input => assemblies_in(input))
  }
}

pub spec fn is_finding_on(finding: Finding, facts: Facts) -> Bool {
  :assembled(trial) = facts.grounds else return false
  shown = finding.local_share.units
  is_rounded_down = shown * facts.fils <= trial.local_fils * 10_000 < (shown + 1) * facts.fils
  is_shortfall_right = if trial.rule?.entry.min_local_share is some(share) {
    finding.shortfall is some(missing)
      and is_least_needed(missing, trial.local_fils, facts.fils * share.units)
  } else {
    finding.shortfall is none
  }

  is_tolerated_right = if trial.tolerated_fils is some(fils) {
    finding.tolerated is some(some(total)) and total.units == fils
  } else {
    finding.tolerated is none
  }

  finding.id == facts.id
    and finding.origin == facts.origin
    and finding.rule_code == trial.rule?.prefix
    and finding.rule == trial.rule?.entry
    and finding.value.units == facts.fils
    and finding.local_value.units == trial.local_fils
    and finding.meets_share == trial.has_share
    and finding.meets_code_change == trial.has_change
    and is_rounded_down
    and is_shortfall_right
    and is_tolerated_right
}

// The threshold is in ten-thousandths of a fils.
spec fn is_least_needed(missing: Money, local_fils: Int, threshold: Int) -> Bool {
  if local_fils * 10_000 >= threshold { return missing == 0 }
  (local_fils + missing.units - 1) * 10_000 < threshold <= (local_fils + missing.units) * 10_000
}

// A Blocker, without the limits that code has on its sizes.
pub spec data Blame { id: Text, reason: Reason, assembly: Text?, prevents: [Test] }

pub spec fn blame_of(named: Blocker) -> Blame {
  Blame { id: named.id, reason: named.reason, assembly: named.assembly, prevents: named.prevents }
}

// Each of a product's contents that isn't from home is named, and then whatever is in its way.
pub spec fn blockers(contents: [Facts]) -> [Blame] {
  contents.flat_map(facts => if facts.origin == "AE" { [] } else { blame(facts, none, [:origin]) })
}

pub spec fn blame(facts: Facts, assembly: Text?, prevents: [Test]) -> [Blame] {
  [Blame { id: facts.id, reason: reason(facts), assembly, prevents }] + blockers_inside(facts)
}

pub spec fn blockers_inside(facts: Facts) -> [Blame] {
  :assembled(trial) = facts.grounds else return []
  trial.inputs.flat_map(input => blame_input(input, facts, trial))
}

pub spec fn blame_input(input: Facts, assembly: Facts, trial: Trial) -> [Blame] {
  prevents = tests_prevented(input, assembly, trial)
  if prevents.size == 0 { [] } else { blame(input, assembly.id, prevents) }
}

// Every foreign input holds a share back, but only one with a like code prevents a change, and not
// if it's tolerated.
pub spec fn tests_prevented(input: Facts, assembly: Facts, trial: Trial) -> [Test] {
  if input.is_local { return [] }
  is_short = trial.has_share == false
  is_alike = trial.has_change == false
    and trial.rule?.entry.code_change is some(level)
    and law.agree_at(level, input.code, assembly.code)
  if is_short and is_alike { return [:local_share, :code_change] }
  if is_short { [:local_share] } else if is_alike { [:code_change] } else { [] }
}

pub spec fn reason(facts: Facts) -> Reason {
  match facts.grounds {
    :bought(:missing) => :no_declaration
    :bought(:not_yet_valid) => :declaration_not_yet_valid
    :bought(:expired) => :declaration_expired
    :bought(:withdrawn) => :declaration_withdrawn
    :bought(:current) => :declared_elsewhere
    :assembled(trial) => if trial.rule is none { :no_rule } else { :rule_not_met }
  }
}
