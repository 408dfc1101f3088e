// What a clerk submits, and the ruling on it.
import json { Json }
import time { Date }
import ./codes { Code }
import ./duty { Duty, Verdict }
import ./evidence { Evidence }
import ./parts { Item, Money }
import ./trade { Country }

pub data Submission { destination: Country, product: Item }
pub Submission is Json

// A ruling's verdicts and its parts list are stored apart from this, since they can be large.
pub data Summary {
  submitted_by: Text,
  submitted_at: Moment,
  judged_on: Date,
  product_id: Text,
  product_code: Code,
  destination: Country,
  customs_value: Money,
  standard_duty: Duty,
  duty: Duty,        // The lowest that the product has earned.
  agreement: Text?,  // The agreement that gives it, or none if it's the standard duty.
}

pub Summary is Json { writes_null = true }

// All that a new ruling says. It has no id until it's saved.
pub data Decision { summary: Summary, verdicts: List<Verdict>, evidence: Evidence }

// A ruling that has been saved. One that's older than the register has no evidence.
pub data Ruling {
  id: Text,
  summary: Summary,
  verdicts: List<Verdict>,
  evidence: Evidence?,
  product: Item,
}

// The UAE is four hours ahead of UTC all year.
pub fn date_in_dubai(now: Moment) -> Date {
  // A day there begins at 20:00 UTC. The claims about rulings call this too.
  claim if 0 <= now.ms() < 250_000_000_000_000 {
    -4 * 3_600_000 <= now.ms() - result.day_number() * 86_400_000 < 20 * 3_600_000
  }

  time.date(now + 4h)
}
