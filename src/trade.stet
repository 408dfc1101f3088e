// What customs specialists enter: trade agreements and their origin rules.
import json { Json }

pub type Country = Text
  where it.size == 2 and it.bytes.all(c => c is 'A'..='Z'),
    "must be two capital letters, such as IN"

// Where the warehouse is, and so where all assembly and repacking happens.
pub const home: Country = "AE"

pub type AgreementId = Text
  where 1 <= it.size <= 64 and it.bytes.all(c => c is 'a'..='z' | '0'..='9' | '-')

pub type Name = Text where 1 <= it.size <= 200
pub type Destinations = List<Country> where 1 <= it.size <= 300
pub type Partners = List<Country> where it.size <= 300

pub data Agreement {
  name: Name,
  destinations: Destinations,     // The countries that grant its rates.
  cumulates_with: Partners = [],  // The countries whose parts count as local, besides `home`.
}

pub Agreement is Json
