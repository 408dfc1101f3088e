// The rules in `State.rules` that are only proved, and never run. None asks anything of what an
// older release stored, since that has to stand, whatever it has.
import ./list_law
import ./register_law
import ./state { State }

pub spec fn new_rulings_have_sound_lists(before: State, after: State) -> Bool {
  every id: Text {
    if before.summaries.row(id) is none and after.summaries.row(id) is some(summary) {
      after.products.row(id) is some(product)
        and summary.destination != "UK"
        and list_law.has_sound_items(product)
        and not list_law.has_short_code(before, summary.destination, product)
    }
  }
}

pub spec fn declarations_stay_filed_right(before: State, after: State) -> Bool {
  not register_law.is_filed_right(before.register) or register_law.is_filed_right(after.register)
}

pub spec fn no_part_gains_a_second_origin(before: State, after: State) -> Bool {
  not register_law.is_consistent(before.register) or register_law.is_consistent(after.register)
}

pub spec fn new_declarations_are_sound(before: State, after: State) -> Bool {
  every id: Text {
    if before.register.entries.row(id) is none and after.register.entries.row(id) is some(entry) {
      register_law.has_clear_names(entry.declaration, entry.part_numbers)
        and entry.declaration.origin != "UK"
    }
  }
}

pub spec fn no_agreement_is_put_with_uk(before: State, after: State) -> Bool {
  every id: Text {
    if after.agreements.row(id) is some(agreement) and before.agreements.row(id) != agreement {
      not agreement.destinations.has("UK") and not agreement.cumulates_with.has("UK")
    }
  }
}

pub spec fn no_rate_is_put_for_uk(before: State, after: State) -> Bool {
  every code: Text {
    if after.tariffs.row(("UK", code)) is some(rate) { before.tariffs.row(("UK", code)) == rate }
  }
}
