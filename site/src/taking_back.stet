// This tab's offer to take back an answer. `Offer.after` says what each event does to it.
import browser
import ./answer_store
import ./fit { Verdict }
import ./offer { Event, Offer }
import ./saved { Saved }

pub var offer: Offer? = none

// `verdict` is on the answer that was just added to `earlier`.
pub fn make_offer(id: Str, earlier: Saved, verdict: Verdict) {
  stored = answer_store.stored_text(id)
  @offer = if verdict == :fits {
    Offer.open(id, stored, earlier)
  } else {
    Offer.for_contradiction(id, stored)
  }
}

// Gives false if there was nothing to take back.
pub fn use_offer(id: Str) -> Bool {
  earlier = @offer?.earlier_for(id, answer_store.stored_text(id)) else return false

  answer_store.save(id, earlier)
  hear(:taken_back)
  true
}

pub fn hear(event: Event) {
  current = @offer.take() else return
  newest = answer_store.stored_text(current.id)
  @offer = current.after(event, newest)
}

// A tab that hears late of a change and its undoing finds the text that it left. `storage.watch`
// doesn't say whose answers changed, so the offer needs the browser's own event.
task listen_to_other_tabs {
  window.on_storage(event => hear(:other_tab_wrote(changed_key(event))))
}

pub fn changed_key(event: StorageEvent) -> Text? { event.key }
