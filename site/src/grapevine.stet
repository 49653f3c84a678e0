// What tabs tell each other. It doesn't go through the store, since that may be full.
import browser
import json { Json }
import ./cabinet
import ./rules/amendments { Amendment }

pub type News = shredded(ids: List<Text>) | amended(id: Text, amendment: Amendment)
pub News is Json

// A channel doesn't hear itself, so a tab has just one, which is made when it's first needed.
var opened: BroadcastChannel? = none

fn channel() -> BroadcastChannel? {
  // A browser that blocks the site's data may refuse this too.
  if @opened is none {
    @opened = BroadcastChannel("personnel file") catch _ { return none }
  }

  @opened
}

pub fn tell(news: News) {
  if channel() is some(open) { open.post_message(json.encode(news)) }
}

// A tab with nothing unsaved learns all that it needs from the store.
task listen {
  run while cabinet.has_unsaved
  restart on cabinet.has_failed

  // A save that's over at once needs no channel, so most page tests can do without Chromium.
  if not cabinet.has_failed { await sleep(1ms) }
  open = channel() else return
  open.on_message(event => {
    if json.try_decode<News>(event.data?.as_text() else "") is some(news) { hear(news) }
  })
}

fn hear(news: News) {
  match news {
    :shredded(ids) => cabinet.note_shredded(ids)
    :amended(id, change) => cabinet.note_amended(id, change)
  }
}
