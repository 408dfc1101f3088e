// What a shipment owes, in exact arithmetic. It's never run: duty.stet is proved to agree with it.
// Keep the two apart, so that one slip can't change both.
import ./duty { Duty, Outcome, Shipment, Verdict }
import ./law
import ./origin { Terms }
import ./parts { Item }
import ./trade { Rate }

// Every cost in the list counts once, even that of repacking.
pub spec fn value_in_fils(item: Item) -> Int {
  claim result >= 0

  match item {
    :bought(part) => part.cost.units
    :assembled(work) | :repacked(work) =>
      work.work_cost.units + work.parts.sum(part => value_in_fils(part))
  }
}

// The amount is the nearest fils, and a half goes up. A Rate counts in ten-thousandths.
pub spec fn charges(charged: Duty, rate: Rate, product: Item) -> Bool {
  charged.rate == rate
    and -5_000 < charged.amount.units * 10_000 - value_in_fils(product) * rate.units <= 5_000
}

// The rate that an agreement would give for home origin, if it's better than the standard one.
pub spec fn offered_rate(shipment: Shipment, terms: Terms) -> Rate? {
  if terms.agreement.destinations.has(shipment.destination)
      and terms.rule_for(shipment.product.code()) is some(found)
      and found.entry.rate < shipment.standard_rate {
    found.entry.rate
  } else {
    none
  }
}

pub spec fn earned_rate(shipment: Shipment, terms: Terms) -> Rate? {
  if law.has_origin(shipment.product, terms, "AE") { offered_rate(shipment, terms) } else { none }
}

pub spec fn missed_rate(shipment: Shipment, terms: Terms) -> Rate? {
  if law.has_origin(shipment.product, terms, "AE") { none } else { offered_rate(shipment, terms) }
}

spec fn outcome(shipment: Shipment, terms: Terms) -> Outcome {
  if earned_rate(shipment, terms) is not none { return :qualifies }
  if missed_rate(shipment, terms) is not none { return :not_originating }
  if not terms.agreement.destinations.has(shipment.destination) { return :destination_not_covered }
  if terms.rule_for(shipment.product.code()) is none { :no_rule } else { :no_lower_rate }
}

pub spec fn is_priced_right(given: Verdict, shipment: Shipment, terms: Terms) -> Bool {
  rate = earned_rate(shipment, terms) else shipment.standard_rate
  is_missed_duty_right = if missed_rate(shipment, terms) is some(lower) {
    given.missed_duty is some(missed) and charges(missed, lower, shipment.product)
  } else {
    given.missed_duty is none
  }

  given.agreement == terms.id
    and given.outcome == outcome(shipment, terms)
    and charges(given.duty, rate, shipment.product)
    and is_missed_duty_right
}
