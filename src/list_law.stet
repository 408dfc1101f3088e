// Which parts lists may be given a new ruling. It's never run: vetting.stet is proved to agree with
// it. Keep the two apart, so that one slip can't change both.
import unicode
import ./codes { Code, Schedules }
import ./law
import ./parts { Item, Part }
import ./state { State }
import ./trade { Country }

// An item comes before its parts.
pub spec fn items_in(item: Item) -> [Item] {
  match item {
    :bought(_) => [item]
    :assembled(work) | :repacked(work) => [item] + work.parts.flat_map(part => items_in(part))
  }
}

// The bought parts at every level, in the list's order.
pub spec fn parts_in(item: Item) -> [Part] {
  match item {
    :bought(part) => [part]
    :assembled(work) | :repacked(work) => work.parts.flat_map(part => parts_in(part))
  }
}

// A ruling names items by their ids, so no two may share one.
pub spec fn has_sound_shape(product: Item) -> Bool {
  ids_in(product).all_distinct(id => id) and ids_in(product).size <= 1_000 and fits_in(20, product)
}

pub spec fn ids_in(item: Item) -> [Text] {
  match item {
    :bought(part) => [part.id]
    :assembled(work) | :repacked(work) => [work.id] + work.parts.flat_map(part => ids_in(part))
  }
}

pub spec fn fits_in(levels: Int, item: Item) -> Bool {
  levels >= 1 and match item {
    :bought(_) => true
    :assembled(work) | :repacked(work) => every part in work.parts { fits_in(levels - 1, part) }
  }
}

// What's left once every box has been opened.
pub spec fn contents(item: Item) -> [Item] {
  claim result.size >= 1

  match item {
    :bought(_) | :assembled(_) => [item]
    :repacked(work) => work.parts.flat_map(part => contents(part))
  }
}

// One thing went in, and the same kind of thing came out.
pub spec fn is_only_repacking(item: Item) -> Bool {
  :assembled(work) = item else return false
  inputs = work.parts.flat_map(part => contents(part))
  inputs.size == 1 and law.agree_at(:subheading, inputs[0].code(), work.code)
}

pub spec fn is_visible(c: Char) -> Bool {
  not c.is_space() and unicode.category(c) is not :control and not unicode.is_default_ignorable(c)
}

// A name has something to read.
pub spec fn is_a_name(text: Str) -> Bool { text.chars.any(c => is_visible(c)) }

pub spec fn is_declared_by_nobody(item: Item) -> Bool {
  item is :bought(part) and part.declaration is some(declared) and not is_a_name(declared.supplier)
}

pub spec fn has_nameless_source(item: Item) -> Bool {
  item is :bought(part)
    and part.source is some(source)
    and not (is_a_name(source.supplier) and is_a_name(source.part_number))
}

pub spec fn is_declared_as_uk(item: Item) -> Bool {
  item is :bought(part) and part.declaration is some(declared) and declared.origin == "UK"
}

pub spec fn has_sound_items(product: Item) -> Bool {
  every item in items_in(product) {
    not is_only_repacking(item)
      and not is_declared_by_nobody(item)
      and not has_nameless_source(item)
      and not is_declared_as_uk(item)
      and if item is :assembled(work) { work.work_cost > 0 }
  }
}

pub spec fn is_too_short<T: Copy + Owned>(schedules: Schedules<T>, name: Str, code: Code) -> Bool {
  any stored: Text {
    schedules.row((name, stored)) is not none
      and stored.size > code.size
      and stored.starts_with(code)
  }
}

pub spec fn escapes_a_rule(state: State, destination: Country, code: Code) -> Bool {
  any id: Text {
    state.agreements.row(id) is some(agreement)
      and agreement.destinations.has(destination)
      and is_too_short(state.origin_rules, id, code)
  }
}

pub spec fn has_short_code(state: State, destination: Country, product: Item) -> Bool {
  is_too_short(state.tariffs, destination, product.code())
    or escapes_a_rule(state, destination, product.code())
    or any item in items_in(product) {
      item is :assembled(work) and escapes_a_rule(state, destination, work.code)
    }
}
