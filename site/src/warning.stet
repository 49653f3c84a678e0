// The one warning that a save failed. Stet's own notice won't do, since once it's dismissed it
// stays away until a save has worked.

pub type Subject = file | sound

// What has failed to save since the warning was last dismissed, and hasn't been saved since.
var failed = Set<Subject>()

pub fn note_save(subject: Subject, has_failed: Bool) {
  if has_failed { @failed.add(subject) } else { @failed.swap_remove(subject) }
}

pub view Warning() {
  if not @failed.is_empty() {
    <p class="messages save-warning" role="alert">
      <span>"Your changes couldn't be saved on this device. "</span>
      <button class="link" on.keydown.space={event.stop_propagation()} on.click={@failed.clear()}>
        "Dismiss"
      </button>
    </p>
  }
}
