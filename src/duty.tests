import ./samples { assembled, declared, forty_percent, india, repacked, undeclared }
import ./trade { Rule }

expect at_rate(5, 0.09).amount == 0 and at_rate(5, 0.10).amount == 0.01
expect at_rate(10_000, 1_000_000_000_000).amount == 100_000_000_000_000

fn to_india(product: Item) -> Shipment {
  Shipment { product, destination: "IN", standard_rate: 20 }
}

fn fan(work_cost: parts.WorkCost) -> Item {
  assembled("fan", "841451", work_cost, [undeclared("motor", "850110", 60)])
}

fn offering(rate: Rate) -> Terms { india([("8", Rule { ..forty_percent, rate })]) }

test "a product that originates pays the agreement's rate" {
  found = verdict(to_india(fan(40)), offering(2.5))
  expect found.outcome is :qualifies and found.origin == "AE" and found.blockers.is_empty()
  expect found.duty == Duty { rate: 2.5, amount: 2.5 } and found.missed_duty is none
}

test "a product that doesn't pays the standard rate, and is told what it missed and why" {
  found = verdict(to_india(fan(20)), offering(2.5))
  expect found.outcome is :not_originating and found.origin is none
  expect found.duty == Duty { rate: 20, amount: 16 }
  expect found.missed_duty == Duty { rate: 2.5, amount: 2 }
  expect found.blockers.map(blocker => blocker.id) == ["fan", "motor"]
}

test "no part is blamed where the agreement has no better rate to give" {
  (destination, terms, expected) = each(
    ("SA", offering(0), Outcome.destination_not_covered),
    ("IN", india([]), Outcome.no_rule),
    ("IN", offering(20), Outcome.no_lower_rate),
    ("IN", offering(25), Outcome.no_lower_rate),
  )

  found = verdict(Shipment { ..to_india(fan(each(20, 40))), destination }, terms)
  expect found.outcome == expected and found.duty.rate == 20
  expect found.missed_duty is none and found.blockers.is_empty()
}

test "a repacked product has its contents' origin, and qualifies only if that's home" {
  (saw, file) = (each("AE", "IN", "CN"), each("AE", "IN", "CN"))
  kit = repacked("kit", "820600", 98, [
    declared("saw", "820210", 1, saw),
    declared("file", "820310", 1, file),
  ])
  found = verdict(to_india(kit), offering(1))
  expect (found.origin else "mixed") == if saw == file { saw } else { "mixed" }
  expect found.duty.amount == if saw == "AE" and file == "AE" { 1 } else { 20 }
}

test "the best verdict is the lowest rate that was earned" {
  missed = verdict(to_india(fan(20)), offering(0))
  (high, low) = (verdict(to_india(fan(40)), offering(5)), verdict(to_india(fan(40)), offering(3)))
  expect best([missed]) is none
  expect best([missed, high, low, Verdict { ..low, agreement: "tied" }]) == low
}
