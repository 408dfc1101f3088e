// Product codes of the Harmonized System, and looking things up by them.
import server/store
import ./list_law

// Six digits are the same everywhere, and countries add up to six of their own.
pub type Code = Text where 6 <= it.size <= 12 and is_digits(it), "must be 6 to 12 digits"

// The start of a code, which stands for every code that begins with it.
pub type Prefix = Text where 1 <= it.size <= 12 and is_digits(it)

fn is_digits(text: Str) -> Bool { text.bytes.all(c => c is '0'..='9') }

pub table Level | digits: Int {
  chapter       | 2
  heading       | 4
  subheading    | 6
}

pub fn differ_at(level: Level, a: Code, b: Code) -> Bool {
  a.bytes[..level.digits] != b.bytes[..level.digits]
}

// A schedule is one agreement's rules, or one country's rates. A key is its name and a Prefix.
pub type Schedules<T: Copy + Owned> = store.Table<(Text, Text), T>

pub data Match<T> { prefix: Text, entry: T }

// Finds the entry of one schedule that governs a code.
pub fn longest_match<T: Copy + Owned + Equal>(
  schedules: Schedules<T>,
  name: Str,
  code: Code,
) -> Match<T>? {
  claim if result is some(found) {
    code.starts_with(found.prefix) and schedules.get((name, found.prefix)) == found.entry
  }

  claim if result is some(found) { found.prefix.size >= 1 }

  // If any entry matches, one is found, and it's at least as long.
  claim every size in 1..=code.size {
    if schedules.has((name, code[..size])) { result is some(found) and found.prefix.size >= size }
  }

  for size in reverse 1..code.size + 1 {
    prefix = code[..size]
    if schedules.get((name, prefix)) is some(entry) { return Match { prefix, entry } }
  }

  none
}

// Finds a code in one schedule that's longer than this one and begins with it.
pub fn longer_code<T: Copy + Owned + Equal>(
  schedules: Schedules<T>,
  name: Str,
  code: Code,
) -> Text? {
  claim (result is not none) == list_law.is_too_short(schedules, name, code)
  claim if result is some(longer) {
    schedules.row((name, longer)) is not none
      and longer.size > code.size
      and longer.starts_with(code)
  }

  // Any such codes sort right after this one.
  next = try next_code(schedules, name, code)
  prove every stored: Text {
    if stored.starts_with(code) and code < next <= stored { next.starts_with(code) }
  }

  prove every stored: Text {
    if stored.starts_with(code) { (stored > code) == (stored.size > code.size) }
  }

  if next.starts_with(code) { next } else { none }
}

fn next_code<T: Copy + Owned + Equal>(schedules: Schedules<T>, name: Str, code: Code) -> Text? {
  claim if result is some(next) { schedules.row((name, next)) is not none and next > code }
  claim every stored: Text {
    if schedules.row((name, stored)) is not none and stored > code {
      result is some(next) and next <= stored
    }
  }

  (found_in, next) = try schedules.all().under(name).after((name, code)).limit(1).keys().first()
  prove found_in == name
  prove schedules.row((found_in, next)) is not none
  next
}
