// A ruling's summary. Its verdicts and its parts list are stored apart, since they can be large.
import json { Json }
import time { Date }
import ./codes { Code }
import ./duty { Duty, Verdict }
import ./parts { Item, Money }
import ./trade { Country }

pub data Summary {
  submitted_by: Text,
  submitted_at: Moment,
  judged_on: Date,
  product_id: Text,
  product_code: Code,
  destination: Country,
  customs_value: Money,
  standard_duty: Duty,
  duty: Duty,        // The lowest that the product has earned.
  agreement: Text?,  // The agreement that gives it, or none if it's the standard duty.
}

pub Summary is Json { writes_null = true }

// The UAE is four hours ahead of UTC all year.
pub fn date_in_dubai(now: Moment) -> Date {
  // A day there begins at 20:00 UTC. The claims about rulings call this too.
  claim if 0 <= now.ms() < 250_000_000_000_000 {
    -4 * 3_600_000 <= now.ms() - result.day_number() * 86_400_000 < 20 * 3_600_000
  }

  time.date(now + 4h)
}
