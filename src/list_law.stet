// Which parts lists may be given a new ruling. It's never run: `State.rules` has every route prove
// that it agrees. Keep it apart from the checks, so that one slip can't change both.
import ./law
import ./parts { Item }

// An item comes before its parts.
pub spec fn items_in(item: Item) -> [Item] {
  match item {
    :bought(_) => [item]
    :assembled(work) | :repacked(work) => [item] + work.parts.flat_map(part => items_in(part))
  }
}

// What's left once every box has been opened.
pub spec fn contents(item: Item) -> [Item] {
  claim result.size >= 1

  match item {
    :bought(_) | :assembled(_) => [item]
    :repacked(work) => work.parts.flat_map(part => contents(part))
  }
}

// One thing went in, and the same kind of thing came out.
pub spec fn is_only_repacking(item: Item) -> Bool {
  :assembled(work) = item else return false
  inputs = work.parts.flat_map(part => contents(part))
  inputs.size == 1 and law.agree_at(:subheading, inputs[0].code(), work.code)
}

pub spec fn may_be_ruled_on(product: Item) -> Bool {
  every item in items_in(product) { not is_only_repacking(item) }
}
