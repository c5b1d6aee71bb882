// The offer to take back the answer that was just given in this tab.
import ./saved { Saved }

// `earlier` is all that the player had before that answer, so taking it back can't reach further.
// A contradiction is never offered back.
pub type Status = open(earlier: Saved) | contradiction | used | overtaken

// `stored` is what storage held of this player's answers once this tab had last changed them.
// Other files can't build one, so the claims on calls of `Offer.open` cover every open offer.
pub type Offer { pub readonly id: Text, stored: Text?, pub readonly status: Status }

pub fn Offer.open(id: Str, stored: Str?, earlier: Saved) -> Offer {
  Offer { id, stored, status: :open(earlier) }
}

pub fn Offer.closed(id: Str, stored: Str?, status: Status) -> Offer {
  proved require status is not :open(_)

  Offer { id, stored, status }
}

pub fn Offer.overtake(edit self) { @status = :overtaken }

// Any other text is another tab's work. That ends the offer, even if the old text comes back.
pub fn Offer.notice(edit self, newest: Str?) {
  claim @status == if newest == old @stored { old @status } else { :overtaken }
  claim @id == old @id and @stored == old @stored

  if newest != @stored { @overtake() }
}

// What this player's answers go back to, unless there's nothing that they can take back.
pub fn Offer.earlier_for(self, id: Str, newest: Str?) -> Saved? {
  claim (result is not none) == (@status is :open(_) and id == @id and newest == @stored)
  claim if result is some(earlier) { @status == :open(earlier) }

  :open(earlier) = @status else return none
  if id == @id and newest == @stored { earlier } else { none }
}
