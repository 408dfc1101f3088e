// The stored data, and the rules that every change to it follows.
import server/saved_state { Tx }
import server/store
import ./access
import ./trade { Agreement }

// A ruling reports on every agreement, so this bounds its size.
pub const max_agreements = 100

pub type State { pub agreements: store.Table<Text, Agreement> = store.Table() }
pub State is store.Tables

pub const database = saved_state.Database<State>.new()

pub State is saved_state.Stored {
  fn rules(before: State, after: State, edit tx: Tx) {
    // A new table won't compile until it's listed here.
    State { agreements } = after

    is_law_unchanged = agreements.all_changes(before.agreements, (_, _, _) => false)
    tx.guard_rule(
      "only specialists change agreements, rules and rates",
      is_law_unchanged or access.is_by_specialist(tx),
    )

    tx.guard_rule(
      "the number of agreements is limited",
      agreements.size() <= max_agreements,
      message: "There are too many agreements.",
    )
  }
}
