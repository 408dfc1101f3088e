// What a verdict has to report about a judgment. It's never run: explain.stet is proved to agree
// with it. Keep the two apart, so that one slip can't change both.
import ./duty { Verdict }
import ./explain { Finding }
import ./law { Facts }
import ./origin { Terms }
import ./parts { Item, Money }
import ./trade { Country }

pub spec fn is_explained_right(given: Verdict, product: Item, terms: Terms) -> Bool {
  are_the_findings(given.assemblies, law.judge(product, terms)) and every country: Country {
    (given.origin == country) == law.has_origin(product, terms, country)
  }
}

// There's one for each assembly, however deep it is, and each comes before its subassemblies'.
pub spec fn are_the_findings(findings: [Finding], contents: [Facts]) -> Bool {
  assemblies = contents.flat_map(facts => assemblies_in(facts))
  findings.size == assemblies.size
    and every at in 0..findings.size { is_finding_on(findings[at], assemblies[at]) }
}

pub spec fn assemblies_in(facts: Facts) -> [Facts] {
  match facts.grounds {
    :bought(_) => []
    :assembled(trial) => [facts] + trial.inputs.flat_map(input => assemblies_in(input))
  }
}

pub spec fn is_finding_on(finding: Finding, facts: Facts) -> Bool {
  :assembled(trial) = facts.grounds else return false
  shown = finding.local_share.units
  is_rounded_down = shown * facts.fils <= trial.local_fils * 10_000 < (shown + 1) * facts.fils
  is_shortfall_right = if trial.rule?.entry.min_local_share is some(share) {
    finding.shortfall is some(missing)
      and is_least_needed(missing, trial.local_fils, facts.fils * share.units)
  } else {
    finding.shortfall is none
  }

  finding.id == facts.id
    and finding.origin == facts.origin
    and finding.rule_code == trial.rule?.prefix
    and finding.rule == trial.rule?.entry
    and finding.value.units == facts.fils
    and finding.local_value.units == trial.local_fils
    and finding.meets_share == trial.has_share
    and finding.meets_code_change == trial.has_change
    and is_rounded_down
    and is_shortfall_right
}

// The threshold is in ten-thousandths of a fils.
spec fn is_least_needed(missing: Money, local_fils: Int, threshold: Int) -> Bool {
  if local_fils * 10_000 >= threshold { return missing == 0 }
  (local_fils + missing.units - 1) * 10_000 < threshold <= (local_fils + missing.units) * 10_000
}
