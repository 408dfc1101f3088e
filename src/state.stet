// The stored data, and the rules that every change to it follows.
import server/saved_state { Tx }
import server/store
import ./access
import ./codes
import ./duty { Verdict }
import ./evidence { Evidence, EvidenceIndexes }
import ./parts { Item }
import ./register { Register }
import ./register_law
import ./ruling { Summary }
import ./state_law
import ./trade { Agreement, Rate, Rule }

// A ruling reports on every agreement, so this bounds its size.
pub const max_agreements = 100

pub type State {
  pub agreements: store.Table<Text, Agreement> = store.Table(),
  pub origin_rules: codes.Schedules<Rule> = store.Table(),  // Each agreement has a schedule.
  pub tariffs: codes.Schedules<Rate> = store.Table(),       // So does each destination.

  pub register: Register = Register {},

  // Rulings are kept for good, so they would outgrow memory. Each key is a ruling's id, and a
  // verdict's has its agreement's too.
  pub summaries: store.Table<Text, Summary, store.OnDisk> = store.Table(),
  pub products: store.Table<Text, Item, store.OnDisk> = store.Table(),
  pub verdicts: store.Table<(Text, Text), Verdict, store.OnDisk> = store.Table(),

  // A ruling that's older than the register has no row here.
  pub evidence: store.Table<Text, Evidence, store.OnDisk, EvidenceIndexes> = store.Table(),

  // The id of what a caller last created under an idempotency key, by the key's hash. The library
  // decides whether a request is a retry, so a row does no harm once its key has expired.
  pub ids_by_key: store.Table<(Text, [u8; 32]), Text, store.OnDisk> = store.Table(),
}

pub State is store.Tables

pub const database = saved_state.Database<State>.new()

// A rule is kept in one of three ways:
// - Checked and proved. `keeps_rule` checks every change as it's made, and the `proved require`
//   after it has every route prove that the check will pass.
// - Only proved, by a `proved require` alone. It never runs, so it may read rows that didn't
//   change.
// - Only checked, by `guard_rule`.
//
// `tx.skips_proof` is true only in tests, which break these rules on purpose and so couldn't prove
// them. package.stet keeps any route from setting it.
pub State is saved_state.Stored {
  fn rules(before: State, after: State, edit tx: Tx) {
    // A new table won't compile until it's listed here.
    State {
      summaries: _,
      products: _,
      verdicts: _,
      evidence: _,
      register: _,
      agreements: _,
      origin_rules: _,
      tariffs: _,
      ids_by_key: _,  // This has no rules.
    } = after

    // Rulings: checked and proved.
    rulings_kept =
      tx.keeps_rule("a ruling is never changed or removed", keeps_rulings(before, after))
    proved require rulings_kept

    rulings_whole = tx.keeps_rule(
      "a ruling is saved with its parts list and its evidence",
      saves_rulings_whole(before, after),
    )
    proved require rulings_whole

    none_withdrawn = tx.keeps_rule(
      "no new ruling uses a withdrawn declaration",
      uses_nothing_withdrawn(before, after),
    )
    proved require none_withdrawn

    // Rulings: only proved.
    proved require tx.skips_proof or state_law.new_rulings_have_sound_lists(before, after)

    // The register: checked and proved.
    declarations_kept =
      tx.keeps_rule("a declaration is never changed or removed", keeps_declarations(before, after))
    proved require declarations_kept

    withdrawals_allowed = tx.keeps_rule(
      "only specialists withdraw a declaration, and that's final",
      only_specialists_withdraw(before, after, tx),
    )
    proved require withdrawals_allowed

    // The register: only proved.
    proved require tx.skips_proof or state_law.declarations_stay_filed_right(before, after)
    proved require tx.skips_proof or state_law.no_part_gains_a_second_origin(before, after)
    proved require tx.skips_proof or state_law.new_declarations_are_sound(before, after)
    proved require tx.skips_proof
      or register_law.adds_no_copy(before.register, after.register, access.is_by_specialist(tx))

    // Agreements, rules and rates: checked and proved.
    edits_allowed = tx.keeps_rule(
      "only specialists change agreements, rules and rates",
      keeps_agreements_and_rates(before, after) or access.is_by_specialist(tx),
    )
    proved require edits_allowed

    rules_attached =
      tx.keeps_rule("every rule belongs to an agreement", leaves_no_stray_rule(before, after))
    proved require rules_attached

    // Agreements, rules and rates: only proved.
    proved require tx.skips_proof or state_law.no_agreement_is_put_with_uk(before, after)
    proved require tx.skips_proof or state_law.no_rate_is_put_for_uk(before, after)

    // Agreements: only checked.
    tx.guard_rule(
      "the number of agreements is limited",
      after.agreements.size() <= max_agreements,
      message: "There are too many agreements.",
    )
  }
}

fn keeps_rulings(before: State, after: State) -> Bool {
  after.summaries.all_old_rows(before.summaries, _ => false)
    and after.products.all_old_rows(before.products, _ => false)
    and after.verdicts.all_changes(before.verdicts, ((id, _), _, _) => not before.summaries.has(id))
    and after.evidence.all_changes(before.evidence, (id, _, _) => not before.summaries.has(id))
}

// Otherwise one would be listed but couldn't be read, or would pass for an older release's.
fn saves_rulings_whole(before: State, after: State) -> Bool {
  after.summaries.all_changes(before.summaries, (id, _, _) => {
    after.products.has(id) and after.evidence.has(id)
  })
}

fn uses_nothing_withdrawn(before: State, after: State) -> Bool {
  after.evidence.all_changes(before.evidence, (_, _, new) => {
    not (new is some(cited) and cited.has_withdrawn(after.register))
  })
}

fn keeps_declarations(before: State, after: State) -> Bool {
  after.register.entries.all_old_rows(before.register.entries, _ => false)
    and after.register.by_source.all_old_rows(before.register.by_source, _ => false)
}

fn only_specialists_withdraw(before: State, after: State, tx: Tx) -> Bool {
  after.register.withdrawals.all_changes(before.register.withdrawals, (_, earlier, _) => {
    earlier is none and access.is_by_specialist(tx)
  })
}

fn keeps_agreements_and_rates(before: State, after: State) -> Bool {
  after.agreements.all_changes(before.agreements, (_, _, _) => false)
    and after.origin_rules.all_changes(before.origin_rules, (_, _, _) => false)
    and after.tariffs.all_changes(before.tariffs, (_, _, _) => false)
}

// Otherwise a new agreement could inherit the rules of an old one with the same id.
fn leaves_no_stray_rule(before: State, after: State) -> Bool {
  State { agreements, origin_rules, .. } = after
  origin_rules.all_changes(
    before.origin_rules,
    ((id, _), _, rule) => rule is none or agreements.has(id),
  )
    and agreements.all_changes(
      before.agreements,
      (id, _, _) => agreements.has(id) or origin_rules.count_under(id) == 0,
    )
}
