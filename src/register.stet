// The register of suppliers' declarations.
import json { Json }
import server/store
import ./parts { Declaration, PartNumber }

pub type PartNumbers = List<PartNumber>
  where 1 <= it.size <= 200 and Set.of(it).size == it.size, "must be 1 to 200 different ones"

pub data Entry {
  declaration: Declaration,
  part_numbers: PartNumbers,
  entered_by: Text,
  entered_at: Moment,
}

pub type Reason = Text where 1 <= it.size <= 200

pub data Withdrawal { by: Text, at: Moment, reason: Reason }
pub Withdrawal is Json

pub data EntryIndexes { supplier: store.Index<Text> }

pub EntryIndexes is store.Indexes<Text, Entry> {
  fn add_keys(edit self, _id: Text, entry: Entry) { @supplier.add(entry.declaration.supplier) }
}

// Declarations are kept for good, so they would outgrow memory. Their ids sort by age.
pub type Register {
  pub entries: store.Table<Text, Entry, store.OnDisk, EntryIndexes> = store.Table(),
  pub withdrawals: store.Table<Text, Withdrawal, store.OnDisk> = store.Table(),
}

pub Register is store.Tables

pub fn Register.add(edit self, id: Str, entry: Entry) { @entries.insert(id, entry) }
