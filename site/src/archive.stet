// What this browser remembers: the inspector's name, and their finished inspections.
import page
import storage
import ./rules/careers { Inspection }

live saved = storage.records<Inspection>("inspections")
live saved_name = storage.slot<Text>("name", "")

pub live name = @saved_name.value
pub live inspections = @saved.all.values().sorted_by(inspection => inspection.finished_at)
pub live unreadable_count = @saved.unreadable.size
pub live is_unavailable = @saved.is_unavailable

live has_name = not @name.is_empty() or @saved_name.is_unreadable
live may_have_inspections = not @inspections.is_empty() or @unreadable_count > 0 or @is_unavailable
pub live is_empty = not @has_name and not @may_have_inspections

pub fn rename(to: Str) { @saved_name.set(to) }

pub fn keep(inspection: Inspection) { @saved.set(page.uuid(), inspection) }

pub fn shred() {
  for id in @saved.all.keys() + @saved.unreadable { @saved.remove(id) }
  rename("")

  // A blank name isn't enough. A full store may refuse it, and a name that can't be read is either
  // left in place or copied to "name.unread".
  for key in Storage.keys(:local) {
    if key == "name" or key.starts_with("name.") { _ = Storage.set(:local, key, none) }
  }
}
