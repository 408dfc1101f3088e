// Works out the duty on a shipment under each agreement, and which is lowest.
import json { Json }
import ./duty_law
import ./explain { Blocker, Finding }
import ./explain_law
import ./law
import ./origin { Material, Terms }
import ./parts { Item, Money }
import ./trade { Country, Rate, home }

pub data Duty { rate: Rate, amount: Money }
pub Duty is Json

pub fn at_rate(rate: Rate, value: Money) -> Duty {
  require value >= 0

  // The amount is the nearest fils, and a half goes up. A Rate counts in ten-thousandths.
  claim result.rate == rate
  claim -5_000 < result.amount.units * 10_000 - value.units * rate.units <= 5_000

  amount = value.mul_div(rate.units, 10_000, :half_up) else panic("a valid list's duty fits")
  Duty { rate, amount }
}

pub data Shipment { product: Item, destination: Country, standard_rate: Rate }

pub type Outcome = qualifies | destination_not_covered | no_rule | no_lower_rate | not_originating

pub data Verdict {
  agreement: Text,
  outcome: Outcome,
  origin: Country?,
  duty: Duty,
  missed_duty: Duty?,  // What the duty would be but for the blockers.
  blockers: List<Blocker>,
  assemblies: List<Finding>,
}

pub Verdict is Json { writes_null = true }

pub fn verdict(shipment: Shipment, terms: Terms) -> Verdict {
  claim (result.outcome is :qualifies)
    == (terms.agreement.destinations.has(shipment.destination)
      and terms.rule_for(shipment.product.code()) is some(found)
      and found.entry.rate < shipment.standard_rate
      and result.origin == "AE")
  claim every country: Country {
    (result.origin == country) == law.has_origin(shipment.product, terms, country)
  }

  claim if result.outcome is :qualifies {
    terms.rule_for(shipment.product.code()) is some(found) and result.duty.rate == found.entry.rate
  } else {
    result.duty.rate == shipment.standard_rate
  }

  claim duty_law.is_priced_right(result, shipment, terms)
  claim explain_law.is_explained_right(result, shipment.product, terms)

  // An agreement never makes things worse, even if its rate was entered too high.
  claim result.duty.rate <= shipment.standard_rate

  // What we're told that we missed would never have cost us more.
  claim if result.missed_duty is some(missed) { 0 <= missed.amount <= result.duty.amount }

  materials = origin.judge(shipment.product, terms)
  country = origin.common_origin(materials)
  value = shipment.product.customs_value()
  standard = Verdict {
    agreement: terms.id,
    outcome: :not_originating,
    origin: country,
    duty: at_rate(shipment.standard_rate, value),
    missed_duty: none,
    blockers: [],
    assemblies: explain.findings(materials),
  }

  if not terms.agreement.destinations.has(shipment.destination) {
    return Verdict { ..standard, outcome: :destination_not_covered }
  }

  rule = terms.rule_for(shipment.product.code())
    else return Verdict { ..standard, outcome: :no_rule }
  if rule.entry.rate >= shipment.standard_rate {
    return Verdict { ..standard, outcome: :no_lower_rate }
  }

  lower = at_rate(rule.entry.rate, value)
  if country == home {
    Verdict { ..standard, outcome: :qualifies, duty: lower }
  } else {
    Verdict { ..standard, missed_duty: lower, blockers: explain.blockers(materials) }
  }
}

// If several qualify at the lowest rate, this returns the first.
pub fn best(verdicts: [Verdict]) -> Verdict? {
  claim (result is not none) == verdicts.any(each => each.outcome is :qualifies)
  claim if result is some(chosen) {
    verdicts.has(chosen) and chosen.outcome is :qualifies and every other in verdicts {
      if other.outcome is :qualifies { chosen.duty.rate <= other.duty.rate }
    }
  }

  claim if result is some(chosen) {
    any at in 0..verdicts.size {
      verdicts[at] == chosen and every earlier in 0..at {
        if verdicts[earlier].outcome is :qualifies {
          chosen.duty.rate < verdicts[earlier].duty.rate
        }
      }
    }
  }

  verdicts.filter(each => each.outcome is :qualifies).min_by(each => each.duty.rate)
}
