// The offer to take back the answer that was just given in this tab.
import ./saved { Saved }

// `earlier` is all that the player had before that answer, so taking it back can't reach further.
// A contradiction is never offered back.
pub type Standing = open(earlier: Saved) | contradiction | used | overtaken

// `stored` is what storage held of this player's answers once this tab had last changed them.
pub data Offer { id: Text, stored: Text?, standing: Standing }

pub fn Offer.open(id: Str, stored: Str?, earlier: Saved) -> Offer {
  Offer { id, stored, standing: :open(earlier) }
}

// Any other text is another tab's work. That ends the offer, even if the old text comes back.
pub fn Offer.notice(edit self, newest: Str?) {
  claim @standing == if newest == old @stored { old @standing } else { :overtaken }
  claim @id == old @id and @stored == old @stored

  if newest != @stored { @standing = :overtaken }
}

// What this player's answers go back to, unless there's nothing that they can take back.
pub fn Offer.earlier_for(self, id: Str, newest: Str?) -> Saved? {
  claim (result is not none) == (@standing is :open(_) and id == @id and newest == @stored)
  claim if result is some(earlier) { @standing == :open(earlier) }

  :open(earlier) = @standing else return none
  if id == @id and newest == @stored { earlier } else { none }
}
