import time { Date }
import ./samples { assembled, declared, forty_percent, india, new_heading, repacked, undeclared }

test "a share just under its threshold is shown under it, with what's missing" {
  fan = assembled("fan", "841451", 3_999.99, [undeclared("motor", "850110", 6_000.01)])
  [finding] = findings(origin.judge(fan, india([("84", forty_percent)]))) else panic("one assembly")
  expect finding.local_share == 39.99 and finding.meets_share == false
  expect finding.shortfall == 0.01 and finding.rule_code == "84"
}

test "every assembly has a finding, even inside a box" {
  motor = assembled("motor", "850110", 1, [undeclared("wire", "740811", 1)])
  fan = assembled("fan", "841451", 1, [repacked("box", "850110", 1, [motor])])
  all = findings(origin.judge(fan, india([("85", forty_percent)])))
  expect all.map(finding => finding.id) == ["fan", "motor"]
  expect all[0].origin is none and all[1].origin == "AE"
}

test "blockers lead down to the parts at fault, and leave out those that do no harm" {
  terms = india([("841451", new_heading), ("841490", forty_percent)])
  fan = assembled("fan", "841451", 5, [
    undeclared("motor", "850110", 60),
    assembled("guard", "841490", 9, [undeclared("mesh", "731441", 1)]),
    assembled("rotor", "841490", 1, [
      declared("hub", "848310", 1, "AE"),
      declared("blade", "760612", 9, "CN"),
    ]),
  ])

  expect blockers(origin.judge(fan, terms)) == [
    Blocker { id: "fan", reason: :rule_not_met, assembly: none, prevents: [:origin] },
    Blocker { id: "rotor", reason: :rule_not_met, assembly: "fan", prevents: [:code_change] },
    Blocker {
      id: "blade",
      reason: :declared_elsewhere,
      assembly: "rotor",
      prevents: [:local_share],
    },
  ]
}

test "a blocker says what's wrong with its declaration" {
  (year, expected) =
    each((2026, Reason.declaration_not_yet_valid), (2028, Reason.declaration_expired))
  terms = origin.Terms { ..india([]), today: Date.of(year, 1, 1) else panic("that's a date") }
  kit = repacked("kit", "820600", 1, [
    declared("saw", "820210", 1, "AE"),
    undeclared("file", "820310", 1),
  ])
  expect blockers(origin.judge(kit, terms)).map(blocker => blocker.reason)
    == [expected, :no_declaration]
}
