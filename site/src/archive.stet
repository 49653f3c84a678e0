// What this browser remembers: the inspector's name, and their finished inspections.
import page
import storage
import ./rules/careers { Inspection }

live saved = storage.records<Inspection>("inspections")
live saved_name = storage.slot<Text>("name", "")

pub live name = @saved_name.value
pub live inspections = @saved.all.values().sorted_by(inspection => inspection.finished_at)
pub live unreadable_count = @saved.unreadable.size
pub live is_empty = @inspections.is_empty() and @unreadable_count == 0 and @name.is_empty()

pub fn rename(to: Str) { @saved_name.set(to) }

pub fn keep(inspection: Inspection) { @saved.set(page.uuid(), inspection) }

pub fn shred() {
  for id in @saved.all.keys() + @saved.unreadable { @saved.remove(id) }
  rename("")

  // A full store may refuse even a blank name, but it can still remove the old one.
  if @saved_name.has_failed { _ = Storage.set(:local, "name", none) }
}
