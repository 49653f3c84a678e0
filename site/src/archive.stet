// What this browser remembers: finished rounds, and the names on their certificates.
import page
import storage
import ./grapevine { News }
import ./old_name
import ./rules/amendments { Amendment }
import ./rules/careers { Inspection }
import ./rules/filings { Filing }
import ./rules/overtime { Entry, Obstacle }
import ./warning

live saved = storage.records<Inspection>("inspections", shows_notice: false)

// The rounds that this tab has made or changed, and has yet to save, each with every change that
// it has made or heard of meanwhile. `saved` keeps its own copy of these, and ignores the disk's.
var unsaved = Map<Text, Amendment>()

live rounds = old_name.fill_in(amended(@saved.all, @unsaved))

fn amended(
  take all: Map<Text, Inspection>,
  changes: Map<Text, Amendment>,
) -> Map<Text, Inspection> {
  for id, amendment in changes {
    if edit all.get(id) is some(inspection) { amendment.apply(edit inspection) }
  }

  all
}

live by_id = overtime.collate(@rounds)

// The newest comes first.
pub live entries = @by_id.values().sorted_by(entry => entry.inspection.finished_at).reversed()

pub live certificates = @entries.filter_map(entry => entry.certificate())
pub live unreadable_count = @saved.unreadable.size
pub live is_unavailable = @saved.is_unavailable

live may_have_inspections = not @entries.is_empty() or @unreadable_count > 0 or @is_unavailable
pub live is_empty = not old_name.is_stored and not @may_have_inspections

pub fn find(id: Str) -> Entry? { @by_id.get(id) }

pub fn obstacle_to_overtime(id: Str) -> Obstacle? { overtime.obstacle(find(id)) }

pub fn name_on(id: Str) -> Text? { @rounds.get(id)?.bearer() }

// Returns false if the certificate has been shredded.
pub fn rename(id: Str, to: Str) -> Bool { save(id, Amendment { name: to }) }

// A finished round's id, the entry that it's now part of, and why it isn't the overtime that it
// began as.
pub data Kept { round_id: Text, entry: Entry, obstacle: Obstacle? }

pub fn keep(take inspection: Inspection, overtime_on: Text?) -> Kept {
  obstacle = if overtime_on is some(id) { obstacle_to_overtime(id) } else { none }
  joined = if obstacle is none { overtime_on } else { none }

  // Overtime that joins its certificate gets a name too, in case it's left with none to join.
  inspection.inherit_name(if overtime_on is some(id) { name_on(id) } else { none }, @certificates)
  inspection.posting = joined.map(certificate => overtime.next_posting(@saved.all, certificate))
  id = page.uuid()
  @saved.set(id, inspection)
  _ = save(id, Amendment {})
  entry = find(joined else id) else panic("a round is kept in a new entry, or one that's on file")
  Kept { round_id: id, entry, obstacle }
}

pub fn amend(id: Str, filings: [Filing]) { _ = save(id, Amendment { filings }) }

// Saves a change, along with all that failed before. A round that has been shredded stays shredded,
// and this returns false.
fn save(id: Str, change: Amendment) -> Bool {
  if not @saved.all.has(id) { return false }
  @unsaved.get_or_insert(id, Amendment {}).add(change)
  for round_id, amendment in @unsaved {
    if amendment == Amendment {} { continue }
    @saved.change(round_id, inspection => amendment.apply(edit inspection))

    // This is said at every try, since another tab may only just have begun to listen.
    grapevine.tell(:amended(round_id, amendment))
  }

  follow_save()
  true
}

action follow_save() {
  restart if running

  // An earlier failure stays in has_failed while this save is under way. The store takes its calls
  // in order, so a read that's made after the save has begun is answered once it's over.
  await next_draw()
  _ = await Storage.get_file("inspections")
  await until @saved.has_failed or @saved.is_saved
  warning.note_save(:file, not @saved.is_saved)
  await until @saved.is_saved
  forget_unsaved()
}

fn forget_unsaved() {
  @unsaved.clear()
  warning.note_save(:file, false)
}

task listen_while_unsaved {
  run while not @unsaved.is_empty()
  restart on @saved.has_failed

  // A save that's over at once needs no channel, so most page tests can do without Chromium.
  if not @saved.has_failed { await sleep(1ms) }
  grapevine.listen(news => hear(news))
}

fn hear(news: News) {
  match news {
    :shredded(ids) => erase(ids)

    // It waits for this tab's next save. One that was made now could overtake the other's typing.
    :amended(id, change) => if edit @unsaved.get(id) is some(amendment) { amendment.add(change) }
  }
}

// Removing a round is the only way to keep it out of the next save.
fn erase(ids: [Text]) {
  for id in ids { @saved.remove(id) }
  for id, _ in @unsaved { @saved.remove(id) }
  follow_save.stop()
  forget_unsaved()
}

pub fn shred() {
  ids = @saved.all.keys() + @saved.unreadable
  grapevine.tell(:shredded(ids))
  erase(ids)
  follow_save()
  old_name.erase()
}
