// The rounds in the browser's store, and what this tab has yet to get into it.
import page
import storage
import ./grapevine
import ./rules/amendments { Amendment }
import ./rules/saved_rounds { SavedRound }
import ./warning

live saved = storage.records<SavedRound>("inspections", shows_notice: false)

// The rounds that this tab has made or changed, and has yet to save, each with every change that
// it has made or heard of meanwhile. `saved` keeps its own copy of these, and ignores the disk's.
var unsaved = Map<Text, Amendment>()

pub live has_unsaved = not @unsaved.is_empty()
pub live has_failed = @saved.has_failed
pub live is_unavailable = @saved.is_unavailable
pub live unreadable_count = @saved.unreadable.size

// Every round that can be read, with all the changes that this tab knows of.
pub fn rounds() -> Map<Text, SavedRound> {
  var all = copy @saved.all
  for id, amendment in @unsaved {
    if edit all.get(id) is some(round) { amendment.apply(edit round) }
  }

  all
}

// These include the rounds that can't be read.
pub fn ids() -> List<Text> { @saved.all.keys() + @saved.unreadable }

// Returns the round's id.
pub fn add(take round: SavedRound) -> Text {
  id = page.uuid()
  @saved.set(id, round)

  // It has no changes yet. It's listed so that, if this save fails, another tab's shredding still
  // erases it.
  @unsaved[id] = Amendment {}
  save_all()
  id
}

// A round that has been shredded stays shredded, and this returns false.
pub fn amend(id: Str, change: Amendment) -> Bool {
  if not @saved.all.has(id) { return false }
  @unsaved.get_or_insert(id, Amendment {}).add(change)
  save_all()
  true
}

// Saves the latest change, along with all that failed before.
fn save_all() {
  for id, amendment in @unsaved {
    // A new round that nobody has changed is whole in `saved`, and is no news to other tabs.
    if amendment == Amendment {} { continue }
    @saved.change(id, round => amendment.apply(edit round))

    // This is said at every try, since another tab may only just have begun to listen.
    grapevine.tell(:amended(id, amendment))
  }

  follow_save()
}

// Has the warning say how the latest save went.
action follow_save() {
  restart if running

  // An earlier failure stays in has_failed while this save is under way. The store takes its calls
  // in order, so a read that's made after the save has begun is answered once it's over.
  await next_draw()
  _ = await Storage.get_file("inspections")
  await until @saved.has_failed or @saved.is_saved
  warning.note_save(:file, not @saved.is_saved)
  await until @saved.is_saved
  forget_unsaved()
}

fn forget_unsaved() {
  @unsaved.clear()
  warning.note_save(:file, false)
}

// Erasing is a save like any other, and brings the warning if it fails.
pub fn erase_all() {
  remove_with_unsaved(ids())
  follow_save()
}

// Another tab has shredded these, so the save that this one was following no longer matters.
pub fn note_shredded(shredded: [Text]) {
  remove_with_unsaved(shredded)
  follow_save.stop()
}

// Another tab's change waits for this tab's next save. One that was made now could overtake the
// other's typing.
pub fn note_amended(id: Str, change: Amendment) {
  if edit @unsaved.get(id) is some(amendment) { amendment.add(change) }
}

// Removing a round is the only way to keep it out of the next save.
fn remove_with_unsaved(shredded: [Text]) {
  for id in shredded { @saved.remove(id) }
  for id, _ in @unsaved { @saved.remove(id) }
  forget_unsaved()
}
