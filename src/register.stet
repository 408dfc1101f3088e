// The register of suppliers' declarations.
import json { Json }
import server/store
import ./parts { Declaration, PartNumber }
import ./register_law

pub type PartNumbers = List<PartNumber>
  where 1 <= it.size <= 200 and Set.of(it).size == it.size, "must be 1 to 200 different ones"

pub data Entry {
  declaration: Declaration,
  part_numbers: PartNumbers,
  entered_by: Text,
  entered_at: Moment,
}

pub type WithdrawalReason = Text where 1 <= it.size <= 200

pub data Withdrawal { by: Text, at: Moment, reason: WithdrawalReason }
pub Withdrawal is Json

pub data EntryIndexes { supplier: store.Index<Text> }

pub EntryIndexes is store.Indexes<Text, Entry> {
  fn add_keys(edit self, _id: Text, entry: Entry) { @supplier.add(entry.declaration.supplier) }
}

// Declarations are kept for good, so they would outgrow memory. Their ids sort by age.
pub type Register {
  pub entries: store.Table<Text, Entry, store.OnDisk, EntryIndexes> = store.Table(),
  pub withdrawals: store.Table<Text, Withdrawal, store.OnDisk> = store.Table(),

  // Each declaration again, under its supplier, each of its part numbers and its id. Unlike an
  // index, this is read without the other part numbers, and a proof knows which rows it has.
  pub by_source: store.Table<(Text, Text, Text), Declaration, store.OnDisk> = store.Table(),
}

pub Register is store.Tables

pub fn Register.add(edit self, id: Str, entry: Entry) {
  claim @entries.row(id) == entry and @entries.differs_only_at(old @entries, id)
  claim old @entries.row(id) is none
  claim every supplier: Text, number: Text, filed_id: Text {
    @by_source.row((supplier, number, filed_id))
      == if filed_id == id and register_law.is_for(entry, supplier, number) {
        some(entry.declaration)
      } else {
        (old @by_source).row((supplier, number, filed_id))
      }
  }

  claim if register_law.is_consistent(old self) and every other: Text {
    not register_law.conflicts_with(old self, other, entry.declaration, entry.part_numbers)
  } {
    register_law.is_consistent(self)
  }

  @entries.insert(id, entry)
  for done, number in entry.part_numbers {
    invariant every supplier: Text, other: Text, filed_id: Text {
      is_done = any listed in entry.part_numbers[..done] { listed == other }
      @by_source.row((supplier, other, filed_id))
        == if filed_id == id and supplier == entry.declaration.supplier and is_done {
          some(entry.declaration)
        } else {
          (old @by_source).row((supplier, other, filed_id))
        }
    }

    @by_source.insert((entry.declaration.supplier, number, id), entry.declaration)
  }
}

pub fn Register.is_withdrawn(self, id: Str) -> Bool {
  claim result == (@withdrawals.row(id) is not none)

  @withdrawals.has(id)
}

// This doesn't say whether it's withdrawn. That's another read, which few of them need.
pub data Filed { id: Text, declaration: Declaration }

// Returns all of one part's declarations, in the order that they were registered.
pub fn Register.filed_under(self, supplier: Text, number: Text) -> List<Filed> {
  claim every each in result {
    @by_source.row((supplier, number, each.id)) == each.declaration
  }

  claim every id: Text {
    if @by_source.row((supplier, number, id)) is not none {
      any each in result { each.id == id }
    }
  }

  claim every later in 0..result.size, earlier in 0..later { result[earlier].id < result[later].id }

  rows = @by_source.all().under((supplier, number)).to_list()
  prove every ((its_supplier, its_number, _), _) in rows {
    its_supplier == supplier and its_number == number
  }

  rows.map((((_, _, id), declaration)) => Filed { id, declaration })
}

// How a new declaration clashes with the stored one that has this id. The worst comes first.
pub type Clash = conflict(id: Text) | repeat(id: Text) | withdrawn_repeat(id: Text)

// Finds the worst clash under any of these part numbers.
pub fn Register.find_clash(self, new: Declaration, numbers: [Text]) -> Clash? {
  claim if result is some(:conflict(id)) { register_law.conflicts_with(self, id, new, numbers) }
  claim every id: Text {
    if register_law.conflicts_with(self, id, new, numbers) { result is some(:conflict(_)) }
  }

  claim if result is some(:repeat(id)) {
    register_law.repeats(self, id, new, numbers) and @withdrawals.row(id) is none
  }

  claim if result is some(:withdrawn_repeat(id)) { register_law.repeats(self, id, new, numbers) }
  claim every id: Text {
    if register_law.repeats(self, id, new, numbers) {
      result is some(clash)
        and if clash is :withdrawn_repeat(_) { @withdrawals.row(id) is not none }
    }
  }

  var repeated = List<Text>()
  for done, number in numbers {
    invariant every id: Text {
      not register_law.conflicts_with(self, id, new, numbers[..done])
        and repeated.has(id) == register_law.repeats(self, id, new, numbers[..done])
    }

    filed = @filed_under(new.supplier, number)
    for other in filed {
      if disagree(new, other.declaration) and not @is_withdrawn(other.id) {
        return :conflict(other.id)
      }
    }

    repeated.append(filed.filter(other => other.declaration == new).map(other => other.id))
  }

  for id in repeated {
    if not @is_withdrawn(id) { return :repeat(id) }
  }

  :withdrawn_repeat(try repeated.first())
}

// They would give one part two origins on some day.
fn disagree(one: Declaration, other: Declaration) -> Bool {
  overlap = other.valid_from <= one.valid_until and one.valid_from <= other.valid_until
  overlap and other.origin != one.origin
}
