// How each kind of store is saved again after a failure. A store keeps the changes that it couldn't
// save, and its next save takes them along. So a retry is a save that changes nothing itself.
import json { Json }
import storage

// This fails again if another tab has saved since, so it can't erase that tab's work.
pub fn retry_changes<T: Json + Copy + Owned>(slot: storage.slot<T>) {
  if slot.has_failed {
    slot.change(_ => {})
  }
}

// This replaces whatever another tab has saved since, which suits a choice that's only ever set.
pub fn retry_choice<T: Json + Copy + Owned>(slot: storage.slot<T>) {
  if slot.has_failed { slot.set(slot.value) }
}

// Records are only saved by key, and there may be none left. So this removes a key that none has.
pub fn retry_records<T: Json + Copy + Owned>(records: storage.records<T>) {
  if records.has_failed { records.remove("no such record") }
}
