// Product codes of the Harmonized System, and looking things up by them.
import server/store

// Six digits are the same everywhere, and countries add up to six of their own.
pub type Code = Text where 6 <= it.size <= 12 and is_digits(it), "must be 6 to 12 digits"

// The start of a code, which stands for every code that begins with it.
pub type Prefix = Text where 1 <= it.size <= 12 and is_digits(it)

fn is_digits(text: Str) -> Bool { text.bytes.all(c => c is '0'..='9') }

pub table Level | digits: Int {
  chapter       | 2
  heading       | 4
  subheading    | 6
}

pub fn differ_at(level: Level, a: Code, b: Code) -> Bool {
  a.bytes[..level.digits] != b.bytes[..level.digits]
}

// A schedule is one agreement's rules, or one country's rates. A key is its name and a Prefix.
pub type Schedules<T: Copy + Owned> = store.Table<(Text, Text), T>

pub data Match<T> { prefix: Text, entry: T }

// Finds the entry of one schedule that governs a code.
pub fn longest_match<T: Copy + Owned + Equal>(
  schedules: Schedules<T>,
  name: Str,
  code: Code,
) -> Match<T>? {
  claim if result is some(found) {
    code.starts_with(found.prefix) and schedules.get((name, found.prefix)) == found.entry
  }

  // If any entry matches, one is found, and it's at least as long.
  claim every size in 1..=code.size {
    if schedules.has((name, code[..size])) { result is some(found) and found.prefix.size >= size }
  }

  for size in reverse 1..code.size + 1 {
    prefix = code[..size]
    if schedules.get((name, prefix)) is some(entry) { return Match { prefix, entry } }
  }

  none
}
