// Judges where each item of a parts list originates, under one agreement.
import time { Date }
import ./codes { Code, Level, Match, Schedules }
import ./law
import ./parts { Item, Money, Part, Standing, Work }
import ./register_law
import ./sourcing { Answers }
import ./trade { Agreement, Country, Needs, Rule, Share, home }

// Everything that a judgment depends on, apart from the parts list.
pub data Terms {
  id: Text,
  agreement: Agreement,
  rules: Schedules<Rule>,
  answers: Frozen<Answers>,
  today: Date,
}

pub fn Terms.rule_for(self, code: Code) -> Match<Rule>? {
  // law.stet calls this too, so it needs claims of its own. The rule is this agreement's, and none
  // of its rules matches more of the code.
  claim if result is some(found) {
    code.starts_with(found.prefix) and @rules.get((@id, found.prefix)) == found.entry
  }

  claim every size in 1..=code.size {
    if @rules.has((@id, code[..size])) { result is some(found) and found.prefix.size >= size }
  }

  codes.longest_match(@rules, @id, code)
}

// A bought part or an assembly that has been judged. There's no such thing as a repacked Material.
pub data Material {
  id: Text,
  code: Code,
  value: Money,      // This leaves out the cost of repacking.
  origin: Country?,  // It's none if no origin has been shown.
  is_local: Bool,
  basis: Basis,
}

pub type Basis = declaration(Standing) | assembly(Assembly)

pub data Assembly {
  materials: List<Material>,
  local_value: Money,
  rule: Match<Rule>?,

  // Each of these is none if the rule has no such test.
  meets_share: Bool?,
  meets_code_change: Bool?,

  tolerated: Money?,  // This is none unless the change of code is met only thanks to a tolerance.
}

// Returns what an item gives to the assembly above it. That's one material, unless the item is
// repacked. Then it's the contents, each with its own code, value and origin.
pub fn judge(item: Item, terms: Terms) -> List<Material> {
  claim result.map(facts_of) == law.judge(item, terms)

  match item {
    :bought(part) => [judge_part(part, terms)]
    :assembled(work) => [judge_assembly(work, judge_each(work.parts, terms), terms)]
    :repacked(work) => judge_each(work.parts, terms)
  }
}

// The origin of a whole product. A repacked one has that of its contents, if they all agree.
pub fn common_origin(materials: [Material]) -> Country? {
  first = try materials.first()
  if materials.all(material => material.origin == first.origin) { first.origin } else { none }
}

fn judge_each(items: [Item], terms: Terms) -> List<Material> {
  claim result.map(facts_of) == items.flat_map(item => law.judge(item, terms))

  var materials = List<Material>()
  for item in items { materials.append(judge(item, terms)) }

  materials
}

pub spec fn facts_of(material: Material) -> law.Facts {
  law.Facts {
    id: material.id,
    code: material.code,
    fils: material.value.units,
    origin: material.origin,
    is_local: material.is_local,
    grounds: match material.basis {
      :declaration(standing) => :bought(standing)
      :assembly(assembly) => :assembled(trial_of(assembly))
    },
  }
}

pub spec fn trial_of(assembly: Assembly) -> law.Trial {
  law.Trial {
    inputs: assembly.materials.map(input => facts_of(input)),
    local_fils: assembly.local_value.units,
    rule: assembly.rule,
    has_share: assembly.meets_share,
    has_change: assembly.meets_code_change,
    tolerated_fils: assembly.tolerated?.units,
  }
}

fn judge_part(part: Part, terms: Terms) -> Material {
  claim facts_of(result) == law.judge_part(part, terms)

  // A declaration that's missing, has run out or hasn't begun never counts.
  claim if result.is_local or result.origin is not none {
    register_law.declaration_of(part, terms.answers.value) is some(declared)
      and declared.valid_from <= terms.today <= declared.valid_until
  }

  declaration = sourcing.declaration_for(part, terms.answers.value)
  standing = if declaration is some(declared) {
    declared.standing_on(terms.today)
  } else if sourcing.answer_for(part, terms.answers.value) is some(:lacking(lapse)) {
    lapse
  } else {
    :missing
  }

  origin = if standing is :current { declaration?.origin } else { none }
  is_local = origin is some(country) and terms.agreement.counts_as_local(country)
  Material {
    id: part.id,
    code: part.code,
    value: part.cost,
    origin,
    is_local,
    basis: :declaration(standing),
  }
}

fn judge_assembly(work: Work, take materials: List<Material>, terms: Terms) -> Material {
  claim facts_of(result) == law.judge_assembly(work, materials.map(facts_of), terms)

  // With no work and no local parts, a share can't be reached, however small it is.
  claim if work.work_cost == 0
      and result.value > 0
      and materials.all(material => not material.is_local)
      and terms.rule_for(work.code) is some(found)
      and found.entry.needs is :both
      and found.entry.min_local_share is some(share)
      and share > 0 {
    not result.is_local
  }

  value = work.work_cost + materials.sum(material => material.value)
  local_value = work.work_cost + materials.sum(material => material.local_value())
  rule = terms.rule_for(work.code)
  meets_share = (rule?.entry.min_local_share).map(share => reaches(share, local_value, value))
  tolerated = tolerated_value(rule?.entry, materials, work.code, value)
  meets_code_change = (rule?.entry.code_change).map(level => {
    tolerated is not none or not materials.any(material => material.misses_change(level, work.code))
  })

  originates = rule is some(found) and is_met(found.entry.needs, meets_share, meets_code_change)
  Material {
    id: work.id,
    code: work.code,
    value,
    origin: if originates { home } else { none },
    is_local: originates,
    basis: :assembly(Assembly {
      materials,
      local_value,
      rule,
      meets_share,
      meets_code_change,
      tolerated,
    }),
  }
}

// A material counts as a whole, one way or the other.
fn Material.local_value(self) -> Money {
  if @is_local { @value } else { 0 }
}

pub fn Material.misses_change(self, level: Level, finished: Code) -> Bool {
  not @is_local and not codes.differ_at(level, @code, finished)
}

// Returns the total of the materials that miss the change of code, if there are any and the rule
// forgives them. `value` isn't the customs value, or the cost of a box could earn origin.
fn tolerated_value(rule: Rule?, materials: [Material], finished: Code, value: Money) -> Money? {
  tolerance = try rule?.tolerance
  level = try rule?.code_change
  total = materials.sum(material => {
    if material.misses_change(level, finished) { material.value } else { 0 }
  })

  is_within = i128(total.units) * 10_000 <= i128(value.units) * tolerance.units
  if total > 0 and is_within { total } else { none }
}

// This multiplies out, so that nothing is divided or rounded. A Share counts in ten-thousandths.
fn reaches(share: Share, local_value: Money, value: Money) -> Bool {
  i128(local_value.units) * 10_000 >= i128(value.units) * share.units
}

table is_met(needs: Needs, share: Bool?, code_change: Bool?) -> Bool {
  :both | some(false) | _           => false
  :both | _           | some(false) => false
  _     | some(true)  | _           => true
  _     | _           | some(true)  => true
  _     | _           | _           => false
}
