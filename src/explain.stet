// Turns a judgment into what a clerk reads: a finding on each assembly, and the parts in the way.
import json { Json }
import ./explain_law { blame_of }
import ./origin { Assembly, Material, facts_of }
import ./parts { Money }
import ./trade { Country, Percent, Rule, Share, home }

pub data Finding {
  id: Text,
  origin: Country?,
  rule_code: Text?,
  rule: Rule?,  // This is a copy, since a specialist may change the rule later.
  value: Money,
  local_value: Money,
  local_share: Percent,  // It's rounded down, so a share that falls short never looks like enough.
  meets_share: Bool?,
  shortfall: Money?,  // How much foreign value would have to be local to meet the share.
  meets_code_change: Bool?,

  // It's never `some(none)`. The second `?` has JSON leave a none out, instead of writing null.
  tolerated: Money?? = none,
}

pub Finding is Json { writes_null = true }

// Each assembly comes before its subassemblies.
pub fn findings(materials: [Material]) -> List<Finding> {
  claim explain_law.are_the_findings(result, materials.map(facts_of))

  var all = List<Finding>()
  for material in materials {
    :assembly(assembly) = material.basis else continue
    all.push(finding_on(material, assembly))
    all.append(findings(assembly.materials))
  }

  all
}

fn finding_on(material: Material, assembly: Assembly) -> Finding {
  claim if material.basis == :assembly(assembly) {
    explain_law.is_finding_on(result, facts_of(material))
  }

  Finding {
    id: material.id,
    origin: material.origin,
    rule_code: assembly.rule?.prefix,
    rule: assembly.rule?.entry,
    value: material.value,
    local_value: assembly.local_value,
    local_share: share_of(assembly.local_value, material.value),
    meets_share: assembly.meets_share,
    shortfall: (assembly.rule?.entry.min_local_share).map(
      share => shortfall(share, assembly.local_value, material.value)
    ),
    meets_code_change: assembly.meets_code_change,
    tolerated: assembly.tolerated.map(total => some(total)),
  }
}

fn share_of(local_value: Money, value: Money) -> Percent {
  require 0 <= local_value <= value, value > 0

  // It's on the same side of any threshold as the exact share is.
  claim every share: Share {
    (result >= share) == (local_value.units * 10_000 >= value.units * share.units)
  }

  Percent.units(Int(i128(local_value.units) * 10_000 / value.units))
}

fn shortfall(share: Share, local_value: Money, value: Money) -> Money {
  require 0 <= local_value <= value

  // It's enough, and a fils less isn't.
  claim (local_value.units + result.units) * 10_000 >= value.units * share.units
  claim result == 0 or (local_value.units + result.units - 1) * 10_000 < value.units * share.units

  needed = Money.units(Int((i128(value.units) * share.units + 9_999) / 10_000))
  if needed > local_value { needed - local_value } else { 0 }
}

pub type Reason =
  | no_declaration
  | declaration_not_yet_valid
  | declaration_expired
  | declared_elsewhere
  | no_rule
  | rule_not_met
  | declaration_withdrawn

// `origin` is for an item that's in no assembly, and so has to be of home origin itself.
pub type Test = local_share | code_change | origin

pub data Blocker { id: Text, reason: Reason, assembly: Text?, prevents: List<Test> }
pub Blocker is Json { writes_null = true }

// Lists what keeps a product from having home origin. A subassembly that's in the way is followed
// by whatever is in its way.
pub fn blockers(product: [Material]) -> List<Blocker> {
  claim result.map(blame_of) == explain_law.blockers(product.map(facts_of))

  var all = List<Blocker>()
  for material in product {
    if material.origin == home { continue }
    all.push(Blocker {
      id: material.id,
      reason: reason_for(material),
      assembly: none,
      prevents: [:origin],
    })

    add_blockers_inside(material, edit all)
  }

  all
}

fn add_blockers_inside(failed: Material, edit all: List<Blocker>) {
  claim all.map(blame_of) == (old all).map(blame_of) + explain_law.blockers_inside(facts_of(failed))

  :assembly(assembly) = failed.basis else return
  spec facts = facts_of(failed)
  spec trial = origin.trial_of(assembly)
  for at, material in assembly.materials {
    invariant all.map(blame_of)
      == (old all).map(blame_of)
        + trial.inputs[..at].flat_map(input => explain_law.blame_input(input, facts, trial))

    var prevents = List<Test>()
    if assembly.meets_share == false and not material.is_local { prevents.push(:local_share) }
    if assembly.meets_code_change == false
        and assembly.rule?.entry.code_change is some(level)
        and material.misses_change(level, failed.code) {
      prevents.push(:code_change)
    }

    prove trial.inputs[at] == facts_of(material)
    prove prevents == explain_law.tests_prevented(facts_of(material), facts, trial)
    if prevents.is_empty() { continue }
    all.push(Blocker {
      id: material.id,
      reason: reason_for(material),
      assembly: failed.id,
      prevents,
    })

    add_blockers_inside(material, edit all)
  }
}

fn reason_for(blocker: Material) -> Reason {
  match blocker.basis {
    :declaration(:missing) => :no_declaration
    :declaration(:not_yet_valid) => :declaration_not_yet_valid
    :declaration(:expired) => :declaration_expired
    :declaration(:withdrawn) => :declaration_withdrawn
    :declaration(:current) => :declared_elsewhere
    :assembly(assembly) => if assembly.rule is none { :no_rule } else { :rule_not_met }
  }
}
