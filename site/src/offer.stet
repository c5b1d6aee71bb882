// The offer to take back the answer that was just given in this tab, and when it ends.
import ./roster { answers_key }
import ./saved { Saved }

// `earlier` is all that the player had before that answer, so taking it back can't reach further.
// A contradiction is never offered back.
pub type Status = open(earlier: Saved) | contradiction | used | overtaken

// `stored` is what storage held of this player's answers once this tab had last changed them.
// Other files can't build one, so the claims on calls of `Offer.open` cover every open offer.
pub type Offer { pub readonly id: Text, stored: Text?, pub readonly status: Status }

pub fn Offer.open(id: Str, stored: Str?, earlier: Saved) -> Offer {
  Offer { id, stored, status: :open(earlier) }
}

pub fn Offer.for_contradiction(id: Str, stored: Str?) -> Offer {
  claim result.status is not :open(_)

  Offer { id, stored, status: :contradiction }
}

// These are all that can end an offer, apart from the next answer, which replaces it, and a reload.
pub type Event =
  | taken_back
  | turn_changed
  | started_over
  | answers_reread
  | other_tab_wrote(key: Text?)

// `newest` is what storage now holds of this player's answers. An offer that's used or overtaken
// stays, so that Judge can say why there's nothing to take back.
pub fn Offer.after(take self, event: Event, newest: Str?) -> Offer? {
  claim (result is none) == (event is :turn_changed | :started_over)

  // No event opens an offer, or changes one that stays open.
  claim if result is some(it) and it.status is :open(_) { it == self }

  // Any other text is another tab's work. That ends the offer, even if the old text comes back.
  claim if event == :answers_reread {
    result == if newest == @stored { self } else { Offer { ..self, status: :overtaken } }
  }

  match event {
    :taken_back => Offer { id: @id, stored: newest, status: :used }
    :turn_changed | :started_over => none
    :answers_reread if newest != @stored => @overtaken()
    :other_tab_wrote(key) if key == answers_key(@id) => @overtaken()
    :answers_reread | :other_tab_wrote(_) => self
  }
}

fn Offer.overtaken(self) -> Offer { Offer { id: @id, stored: @stored, status: :overtaken } }

// What this player's answers go back to, unless there's nothing that they can take back.
pub fn Offer.earlier_for(self, id: Str, newest: Str?) -> Saved? {
  claim (result is not none) == (@status is :open(_) and id == @id and newest == @stored)
  claim if result is some(earlier) { @status == :open(earlier) }

  :open(earlier) = @status else return none
  if id == @id and newest == @stored { earlier } else { none }
}
