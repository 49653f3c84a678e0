// A browser used to have one name for all its certificates. Nothing sets it now, but a round that
// was saved with no name of its own still goes by it.
import storage
import ./rules/saved_rounds { SavedRound }

live saved = storage.slot<Text>("name", "")

pub live is_stored = not @saved.value.is_empty() or @saved.is_unreadable

// This is for showing the rounds. What's saved stays as it is, until a name is typed.
pub fn fill_in(take rounds: Map<Text, SavedRound>) -> Map<Text, SavedRound> {
  for _, edit round in rounds {
    if round.name is none { round.sign(@saved.value) }
  }

  rounds
}

pub fn erase() {
  // A name that couldn't be read may have been copied to "name.unread".
  for key in Storage.keys(:local) {
    if key == "name" or key.starts_with("name.") { _ = Storage.set(:local, key, none) }
  }
}
