// The stored data, and the rules that every change to it follows.
import server/saved_state { Tx }
import server/store
import ./access
import ./codes
import ./duty { Verdict }
import ./evidence { Evidence, EvidenceIndexes }
import ./list_law
import ./parts { Item }
import ./register { Register }
import ./register_law
import ./ruling { Summary }
import ./trade { Agreement, Rate, Rule }

// A ruling reports on every agreement, so this bounds its size.
pub const max_agreements = 100

pub type State {
  pub agreements: store.Table<Text, Agreement> = store.Table(),
  pub origin_rules: codes.Schedules<Rule> = store.Table(),  // Each agreement has a schedule.
  pub tariffs: codes.Schedules<Rate> = store.Table(),       // So does each destination.

  pub register: Register = Register {},

  // Rulings are kept for good, so they would outgrow memory. Each key is a ruling's id, and a
  // verdict's has its agreement's too.
  pub summaries: store.Table<Text, Summary, store.OnDisk> = store.Table(),
  pub products: store.Table<Text, Item, store.OnDisk> = store.Table(),
  pub verdicts: store.Table<(Text, Text), Verdict, store.OnDisk> = store.Table(),

  // A ruling that's older than the register has no row here.
  pub evidence: store.Table<Text, Evidence, store.OnDisk, EvidenceIndexes> = store.Table(),

  // The id of what a caller last created under an idempotency key, by the key's hash. The library
  // decides whether a request is a retry, so a row does no harm once its key has expired.
  pub ids_by_key: store.Table<(Text, [u8; 32]), Text, store.OnDisk> = store.Table(),
}

pub State is store.Tables

pub const database = saved_state.Database<State>.new()

pub State is saved_state.Stored {
  fn rules(before: State, after: State, edit tx: Tx) {
    // A new table won't compile until it's listed here.
    State {
      agreements,
      origin_rules,
      tariffs,
      register,
      summaries,
      products,
      verdicts,
      evidence,
      ids_by_key: _,
    } = after

    kept_rulings = tx.keeps_rule(
      "a ruling is never changed or removed",
      summaries.all_old_rows(before.summaries, _ => false)
        and products.all_old_rows(before.products, _ => false)
        and verdicts.all_changes(before.verdicts, ((id, _), _, _) => not before.summaries.has(id))
        and evidence.all_changes(before.evidence, (id, _, _) => not before.summaries.has(id)),
    )
    proved require kept_rulings

    // Otherwise it would be listed but couldn't be read, or would pass for an older release's.
    kept_products = tx.keeps_rule(
      "a ruling is saved with its parts list and its evidence",
      summaries.all_changes(before.summaries, (id, _, _) => products.has(id) and evidence.has(id)),
    )
    proved require kept_products

    // This is only about new rulings, since older ones stand whatever their lists have.
    if not tx.skips_proof {
      proved require every id: Text {
        if before.summaries.row(id) is none and summaries.row(id) is some(summary) {
          products.row(id) is some(product)
            and summary.destination != "UK"
            and list_law.has_sound_items(product)
            and not list_law.has_short_code(before, summary.destination, product)
        }
      }
    }

    kept_declarations = tx.keeps_rule(
      "a declaration is never changed or removed",
      register.entries.all_old_rows(before.register.entries, _ => false)
        and register.by_source.all_old_rows(before.register.by_source, _ => false),
    )
    proved require kept_declarations

    // These would have to read rows that didn't change, so they're only proved.
    if not tx.skips_proof {
      proved require if register_law.is_filed_right(before.register) {
        register_law.is_filed_right(register)
      }

      proved require if register_law.is_consistent(before.register) {
        register_law.is_consistent(register)
      }

      proved require register_law.adds_no_copy(
        before.register,
        register,
        access.is_by_specialist(tx),
      )
    }

    // Older declarations stand whatever they have.
    if not tx.skips_proof {
      proved require every id: Text {
        if before.register.entries.row(id) is none and register.entries.row(id) is some(entry) {
          register_law.has_clear_names(entry.declaration, entry.part_numbers)
            and entry.declaration.origin != "UK"
        }
      }
    }

    kept_withdrawals = tx.keeps_rule(
      "only specialists withdraw a declaration, and that's final",
      register.withdrawals.all_changes(before.register.withdrawals, (_, earlier, _) => {
        earlier is none and access.is_by_specialist(tx)
      }),
    )
    proved require kept_withdrawals

    kept_evidence = tx.keeps_rule(
      "no new ruling uses a withdrawn declaration",
      evidence.all_changes(before.evidence, (_, _, new) => {
        not (new is some(cited) and cited.has_withdrawn(register))
      }),
    )
    proved require kept_evidence

    is_law_unchanged = agreements.all_changes(before.agreements, (_, _, _) => false)
      and origin_rules.all_changes(before.origin_rules, (_, _, _) => false)
      and tariffs.all_changes(before.tariffs, (_, _, _) => false)
    kept_law = tx.keeps_rule(
      "only specialists change agreements, rules and rates",
      is_law_unchanged or access.is_by_specialist(tx),
    )
    proved require kept_law

    // Britain is GB. An older agreement or rate that has UK may be kept or deleted.
    if not tx.skips_proof {
      proved require every id: Text {
        if agreements.row(id) is some(agreement) and before.agreements.row(id) != agreement {
          not agreement.destinations.has("UK") and not agreement.cumulates_with.has("UK")
        }
      }

      proved require every code: Text {
        if tariffs.row(("UK", code)) is some(rate) { before.tariffs.row(("UK", code)) == rate }
      }
    }

    // Otherwise a new agreement could inherit the rules of an old one with the same id.
    has_no_stray_rules = origin_rules.all_changes(
      before.origin_rules,
      ((id, _), _, rule) => rule is none or agreements.has(id),
    )
      and agreements.all_changes(
        before.agreements,
        (id, _, _) => agreements.has(id) or origin_rules.count_under(id) == 0,
      )
    kept_rules_attached = tx.keeps_rule("every rule belongs to an agreement", has_no_stray_rules)
    proved require kept_rules_attached

    tx.guard_rule(
      "the number of agreements is limited",
      agreements.size() <= max_agreements,
      message: "There are too many agreements.",
    )
  }
}
