// The rules for suppliers' names and part numbers, from the laxest to the strictest.
import unicode
import ./list_law
import ./register_law

// The types refuse only this, since they also read stored names, which may break the other rules.
pub fn is_only_spaces(name: Str) -> Bool { name.chars.all(c => c.is_space()) }

// No name in a new parts list is blank.
pub fn is_blank(name: Str) -> Bool {
  claim result == not list_law.is_a_name(name)

  name.chars.all(c => is_invisible(c))
}

// Every name in a new registration has these. Names match exactly, so one with an invisible end
// would look like another and not match it.
pub fn has_visible_ends(name: Str) -> Bool {
  claim result == register_law.is_clear(name)

  chars = name.char_list()
  not (chars.is_empty() or is_invisible(chars[0]) or is_invisible(chars[chars.size - 1]))
}

fn is_invisible(c: Char) -> Bool {
  c.is_space() or unicode.category(c) is :control or unicode.is_default_ignorable(c)
}
