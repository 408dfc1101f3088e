// What customs specialists enter: trade agreements and their origin rules.
import error
import json { Json }
import ./codes { Level }

pub type Country = Text
  where it.size == 2 and it.bytes.all(c => c is 'A'..='Z'),
    "must be two capital letters, such as IN"

// Britain is GB. Stored rows may have UK, so Country can't refuse it.
pub fn is_uk(country: Country) -> Bool { country == "UK" }

pub fn use_gb(field: Str) -> error.Error {
  error.with_field(error.bad_request("can't be UK, so use GB", code: "bad_request"), field)
}

// Call this inside a write, so that a retry of one that had UK still gets its first answer.
pub fn check_country(field: Str, country: Country) {
  if is_uk(country) { fail use_gb(field) }
}

// Where the warehouse is, and so where all assembly and repacking happens.
pub const home: Country = "AE"

pub type AgreementId = Text
  where 1 <= it.size <= 64 and it.bytes.all(c => c is 'a'..='z' | '0'..='9' | '-')

pub type Name = Text where 1 <= it.size <= 200
pub type Destinations = List<Country> where 1 <= it.size <= 300
pub type Partners = List<Country> where it.size <= 300

pub data Agreement {
  name: Name,
  destinations: Destinations,     // The countries that grant its rates.
  cumulates_with: Partners = [],  // The countries whose parts count as local, besides `home`.
}

pub Agreement is Json

pub fn Agreement.counts_as_local(self, origin: Country) -> Bool {
  origin == home or @cumulates_with.has(origin)
}

pub type Percent = Decimal(2)
pub type Share = Percent where 0 <= it <= 100

// Some duties, as on tobacco and spirits, are many times the value of the goods.
pub type Rate = Percent where 0 <= it <= 10_000

pub type Needs = both | either

// What an assembly has to meet to originate under an agreement, and the duty rate that it then
// earns.
pub data Rule {
  min_local_share: Share? = none,
  // Each foreign part's code has to differ from the item's at this level.
  code_change: Level? = none,
  // The foreign parts whose codes don't differ may add up to this much of the item's value.
  tolerance: Share? = none,
  needs: Needs = :both,  // This only matters if the rule has both tests.
  rate: Rate,
}
  where min_local_share is not none or code_change is not none,
    "needs min_local_share or code_change",
    tolerance is none or code_change is not none, "can't have a tolerance without a code_change"

pub Rule is Json
