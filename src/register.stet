// The register of suppliers' declarations.
import json { Json }
import server/store
import ./parts { Declaration, PartNumber }
import ./register_law

pub type PartNumbers = List<PartNumber>
  where 1 <= it.size <= 200 and Set.of(it).size == it.size, "must be 1 to 200 different ones"

pub data Entry {
  declaration: Declaration,
  part_numbers: PartNumbers,
  entered_by: Text,
  entered_at: Moment,
}

pub type Reason = Text where 1 <= it.size <= 200

pub data Withdrawal { by: Text, at: Moment, reason: Reason }
pub Withdrawal is Json

pub data EntryIndexes { supplier: store.Index<Text> }

pub EntryIndexes is store.Indexes<Text, Entry> {
  fn add_keys(edit self, _id: Text, entry: Entry) { @supplier.add(entry.declaration.supplier) }
}

// Declarations are kept for good, so they would outgrow memory. Their ids sort by age.
pub type Register {
  pub entries: store.Table<Text, Entry, store.OnDisk, EntryIndexes> = store.Table(),
  pub withdrawals: store.Table<Text, Withdrawal, store.OnDisk> = store.Table(),

  // Each declaration again, under its supplier, each of its part numbers and its id. Unlike an
  // index, this is read without the other part numbers, and a proof knows which rows it has.
  pub by_source: store.Table<(Text, Text, Text), Declaration, store.OnDisk> = store.Table(),
}

pub Register is store.Tables

pub fn Register.add(edit self, id: Str, entry: Entry) {
  claim @entries.row(id) == entry and @entries.differs_only_at(old @entries, id)
  claim old @entries.row(id) is none
  claim every supplier: Text, number: Text, filed_id: Text {
    @by_source.row((supplier, number, filed_id))
      == if filed_id == id and register_law.is_for(entry, supplier, number) {
        some(entry.declaration)
      } else {
        (old @by_source).row((supplier, number, filed_id))
      }
  }

  @entries.insert(id, entry)
  for done, number in entry.part_numbers {
    invariant every supplier: Text, other: Text, filed_id: Text {
      is_done = any listed in entry.part_numbers[..done] { listed == other }
      @by_source.row((supplier, other, filed_id))
        == if filed_id == id and supplier == entry.declaration.supplier and is_done {
          some(entry.declaration)
        } else {
          (old @by_source).row((supplier, other, filed_id))
        }
    }

    @by_source.insert((entry.declaration.supplier, number, id), entry.declaration)
  }
}

// Returns the id of a declaration that would give one of these parts a second origin on some day.
pub fn Register.find_conflict(self, new: Declaration, numbers: [Text]) -> Text? {
  claim if result is some(id) { register_law.conflicts_with(self, id, new, numbers) }
  claim every id: Text {
    if register_law.conflicts_with(self, id, new, numbers) { result is not none }
  }

  for number in numbers {
    for ((_, _, id), other) in @by_source.all().under((new.supplier, number)).to_list() {
      overlaps = other.valid_from <= new.valid_until and new.valid_from <= other.valid_until
      if overlaps and other.origin != new.origin and not @withdrawals.has(id) { return id }
    }
  }

  none
}

pub data Repeat { id: Text, is_withdrawn: Bool }

// Finds a declaration that this one repeats. It's a withdrawn one only if they all are.
pub fn Register.find_repeat(self, new: Declaration, numbers: [Text]) -> Repeat? {
  claim if result is some(found) {
    register_law.repeats(self, found.id, new, numbers)
      and found.is_withdrawn == (@withdrawals.row(found.id) is not none)
  }

  claim every id: Text {
    if register_law.repeats(self, id, new, numbers) {
      result is some(found) and if found.is_withdrawn { @withdrawals.row(id) is not none }
    }
  }

  repeats = numbers.flat_map(number => @repeats_under(number, new))
  prove every id: Text {
    if register_law.repeats(self, id, new, numbers) {
      any each in repeats { each.id == id }
    }
  }

  prove every each in repeats { each.is_withdrawn == (@withdrawals.row(each.id) is not none) }
  repeats.first_where(each => not each.is_withdrawn) else repeats.first()
}

fn Register.repeats_under(self, number: Text, new: Declaration) -> List<Repeat> {
  claim every each in result {
    @by_source.row((new.supplier, number, each.id)) == new
      and each.is_withdrawn == (@withdrawals.row(each.id) is not none)
  }

  claim every id: Text {
    if @by_source.row((new.supplier, number, id)) == new {
      any each in result { each.id == id }
    }
  }

  filed = @by_source.all().under((new.supplier, number)).to_list()
  prove every ((supplier, filed_number, _), _) in filed {
    supplier == new.supplier and filed_number == number
  }

  var repeats = List<Repeat>()
  for ((_, _, id), other) in filed {
    if other == new {
      repeats.push(Repeat { id, is_withdrawn: @withdrawals.has(id) })
    }
  }

  repeats
}
