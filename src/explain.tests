import time { Date }
import ./codes { Code, Level }
import ./parts { Item }
import ./trade { Needs }
import ./samples { assembled, declared, forty_percent, india, new_heading, repacked, undeclared }

test "a share just under its threshold is shown under it, with what's missing" {
  fan = assembled("fan", "841451", 3_999.99, [undeclared("motor", "850110", 6_000.01)])
  [finding] = findings(origin.judge(fan, india([("84", forty_percent)]))) else panic("one assembly")
  expect finding.local_share == 39.99 and finding.meets_share == false
  expect finding.shortfall == 0.01 and finding.rule_code == "84"
}

test "every assembly has a finding, even inside a box" {
  motor = assembled("motor", "850110", 1, [undeclared("wire", "740811", 1)])
  fan = assembled("fan", "841451", 1, [repacked("box", "850110", 1, [motor])])
  all = findings(origin.judge(fan, india([("85", forty_percent)])))
  expect all.map(finding => finding.id) == ["fan", "motor"]
  expect all[0].origin is none and all[1].origin == "AE"
}

test "blockers lead down to the parts at fault, and leave out those that do no harm" {
  terms = india([("841451", new_heading), ("841490", forty_percent)])
  fan = assembled("fan", "841451", 5, [
    undeclared("motor", "850110", 60),
    assembled("guard", "841490", 9, [undeclared("mesh", "731441", 1)]),
    assembled("rotor", "841490", 1, [
      declared("hub", "848310", 1, "AE"),
      declared("blade", "760612", 9, "CN"),
    ]),
  ])

  expect blockers(origin.judge(fan, terms)) == [
    Blocker { id: "fan", reason: :rule_not_met, assembly: none, prevents: [:origin] },
    Blocker { id: "rotor", reason: :rule_not_met, assembly: "fan", prevents: [:code_change] },
    Blocker {
      id: "blade",
      reason: :declared_elsewhere,
      assembly: "rotor",
      prevents: [:local_share],
    },
  ]
}

test "a blocker says what's wrong with its declaration" {
  (year, expected) =
    each((2026, Reason.declaration_not_yet_valid), (2028, Reason.declaration_expired))
  terms = origin.Terms { ..india([]), today: Date.of(year, 1, 1) else panic("that's a date") }
  kit = repacked("kit", "820600", 1, [
    declared("saw", "820210", 1, "AE"),
    undeclared("file", "820310", 1),
  ])
  expect blockers(origin.judge(kit, terms)).map(blocker => blocker.reason)
    == [expected, :no_declaration]
}

// Generated lists draw on few codes and small costs, so that they often meet or just miss a rule.
const few_codes: List<Code> = ["841451", "841490", "848310", "850110"]
const few_prefixes: List<Text> = ["8", "84", "8414", "841451"]
const few_tolerances: List<Share> = [0, 25, 50, 100]
type Pick = Int where 0 <= it < 4
data RuleSketch { prefix: Pick, quarters: Pick?, level: Level?, tolerance: Pick?, needs: Needs }
type Source = home | partner | elsewhere | unknown | last_year | next_year
type Sketch = part(Pick, Pick, Source) | work(Bool, Pick, Pick, Sketch, List<Sketch>)

fn terms_from(sketches: [RuleSketch]) -> origin.Terms {
  var entries: List<(Text, Rule)> = [("84", forty_percent)]
  for sketch in sketches {
    if sketch.quarters is none and sketch.level is none { continue }
    share: Share? = if sketch.quarters is some(quarters) {
      Percent(25 * (quarters + 1))
    } else {
      none
    }

    tolerance = if sketch.level is none {
      none
    } else {
      sketch.tolerance.map(at => few_tolerances[at])
    }

    rule = Rule {
      min_local_share: share,
      code_change: sketch.level,
      tolerance,
      needs: sketch.needs,
      rate: 0,
    }

    entries.push((few_prefixes[sketch.prefix], rule))
  }

  india(entries)
}

// The bought parts that are named in `replaced` come from home, whatever the sketch says.
fn item_from(sketch: Sketch, replaced: [Text], edit count: Int) -> Item {
  count += 1
  id = "{count}"
  match sketch {
    :part(code, cost, source) => match if replaced.has(id) { Source.home } else { source } {
      :home => declared(id, few_codes[code], Money(cost + 1), "AE")
      :partner => declared(id, few_codes[code], Money(cost + 1), "IN")
      :elsewhere => declared(id, few_codes[code], Money(cost + 1), "CN")
      :unknown => undeclared(id, few_codes[code], Money(cost + 1))
      :last_year => declared(id, few_codes[code], Money(cost + 1), "AE", 2026)
      :next_year => declared(id, few_codes[code], Money(cost + 1), "AE", 2028)
    }
    :work(is_repacking, code, cost, first, rest) => {
      var items: List<Item> = [item_from(first, replaced, edit count)]
      for other in rest { items.push(item_from(other, replaced, edit count)) }
      work = parts.Work { id, code: few_codes[code], work_cost: Money(cost), parts: items }
      if is_repacking { :repacked(work) } else { :assembled(work) }
    }
  }
}

fn judge_sketch(sketch: Sketch, replaced: [Text], terms: origin.Terms) -> List<Material> {
  var count = 0
  origin.judge(item_from(sketch, replaced, edit count), terms)
}

test "buying the blocking parts at home earns origin, unless a rule is missing" (
  sketch: Sketch,
  rules: List<RuleSketch>,
) {
  terms = terms_from(rules)
  product = judge_sketch(sketch, [], terms)
  found = blockers(product)
  expect found.is_empty() == (origin.common_origin(product) == "AE")

  mended = judge_sketch(sketch, found.map(blocker => blocker.id), terms)
  expect origin.common_origin(mended) == "AE" or found.any(blocker => blocker.reason is :no_rule)
}

test "buying a part at home never costs any assembly its origin" (
  sketch: Sketch,
  rules: List<RuleSketch>,
  which: Pick,
) {
  terms = terms_from(rules)
  after = findings(judge_sketch(sketch, ["{which + 2}"], terms))
  for at, before in findings(judge_sketch(sketch, [], terms)) {
    expect after[at].local_value >= before.local_value
    expect before.origin is none or after[at].origin == "AE"
  }
}

// An item as it was submitted, and the nearest assembly that it's in.
data Placed { item: Item, assembly: Text? }

fn placed_in(item: Item, assembly: Text?) -> List<Placed> {
  inside = match item {
    :bought(_) => List<Placed>()
    :assembled(work) => work.parts.flat_map(part => placed_in(part, work.id))
    :repacked(work) => work.parts.flat_map(part => placed_in(part, assembly))
  }

  [Placed { item, assembly }] + inside
}

fn true_reason(item: Item, terms: origin.Terms) -> Reason {
  match item {
    :bought(part) => match part.declaration?.valid_from.year {
      none => :no_declaration
      some(2026) => :declaration_expired
      some(2028) => :declaration_not_yet_valid
      some(_) => :declared_elsewhere
    }
    :assembled(work) => {
      has_rule = few_prefixes.any(
        prefix => work.code.starts_with(prefix) and terms.rules.has(("india", prefix))
      )
      if has_rule { :rule_not_met } else { :no_rule }
    }
    :repacked(_) => panic("a box is never to blame")
  }
}

// Everything is bought at home, apart from one item, what's inside it and what it's inside. Another
// assembly is bought whole, since one that has no rule is foreign wherever its parts come from.
// It returns none if the kept item isn't in this one.
fn with_the_rest_from_home(item: Item, kept: Str) -> Item? {
  if item.id() == kept { return item }
  (:assembled(work) | :repacked(work)) = item else return none
  found = work.parts.map(part => with_the_rest_from_home(part, kept))
  if found.all(each => each is none) { return none }

  var items = List<Item>()
  for at, part in work.parts {
    items.push(found[at] else declared(part.id(), part.code(), part.customs_value(), "AE"))
  }

  changed = parts.Work { id: work.id, code: work.code, work_cost: work.work_cost, parts: items }
  if item is :repacked(_) { Item.repacked(changed) } else { Item.assembled(changed) }
}

test "each blocker is really in the way, for the reason that's given" (
  sketch: Sketch,
  rules: List<RuleSketch>,
) {
  var count = 0
  check_blockers(item_from(sketch, [], edit count), terms_from(rules))
}

test "a blocker isn't blamed for a change of code that its neighbour prevents" {
  terms = india([("84", Rule { min_local_share: 75, code_change: :subheading, rate: 0 })])
  fan = assembled("fan", "841451", 0, [
    assembled("guard", "841490", 0, [declared("mesh", "841451", 1, "CN")]),
    assembled("body", "841451", 0, [
      declared("stand", "841451", 1, "IN"),
      assembled("motor", "850110", 0, [declared("wire", "841451", 1, "CN")]),
    ]),
  ])

  check_blockers(fan, terms)
  guard = blockers(origin.judge(fan, terms))[1]
  expect guard.id == "guard" and guard.prevents == [:local_share]
}

// Changes the list and judges it again, so that it doesn't rest on how blockers are chosen.
fn check_blockers(product: Item, terms: origin.Terms) {
  items = placed_in(product, none)
  for blocker in blockers(origin.judge(product, terms)) {
    placed = items.first_where(each => each.item.id() == blocker.id) else panic("it's in the list")
    expect blocker.assembly == placed.assembly and blocker.reason == true_reason(placed.item, terms)

    isolated = with_the_rest_from_home(product, blocker.id) else panic("it's in the list")
    alone = origin.judge(isolated, terms)
    assembly = blocker.assembly else {
      expect blocker.prevents == [:origin] and origin.common_origin(alone) != "AE"
      continue
    }

    given = finding_for(assembly, origin.judge(product, terms))
    with_it_alone = finding_for(assembly, alone)
    expect given.origin is none and with_it_alone.local_value < with_it_alone.value

    var prevented = List<Test>()
    if given.meets_share == false { prevented.push(:local_share) }

    // Parts that are over a tolerance together are all blamed, though each alone may be within it.
    strictly = finding_for(assembly, origin.judge(isolated, without_tolerances(terms)))
    if given.meets_code_change == false and strictly.meets_code_change == false {
      prevented.push(:code_change)
    }

    if with_it_alone.meets_code_change == false { expect prevented.has(:code_change) }
    expect blocker.prevents == prevented and not prevented.is_empty()
  }
}

fn without_tolerances(terms: origin.Terms) -> origin.Terms {
  india(terms.rules.all().to_list().map(((key, rule)) => (key.1, Rule { ..rule, tolerance: none })))
}

fn finding_for(id: Str, product: [Material]) -> Finding {
  findings(product).first_where(finding => finding.id == id) else panic("it's an assembly")
}
