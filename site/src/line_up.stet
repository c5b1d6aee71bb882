// Who is in the line-up, in what order, and what they're called in a comparison.
import extra/text_order
import ./names { is_same_name }
import ./pacing { Pacing }

// No person has this id, which is for the ruler in the address.
pub const address_id = "address"

pub type Source = player(answer_count: Size) | kept | address

pub data Member { key id: Text, source: Source, pacing: Pacing }

// Whether the ruler in the address is already kept. Two friends' rulers can be the same, so only a
// friend who has its name too takes its place. `id` is that friend's, and `names` are those of all
// who have the ruler.
pub type Keeping =
  | not_kept
  | under_other_names(names: List<Text>)
  | under_own_name(id: Text)
  | under_own_and_other_names(id: Text, names: List<Text>)

pub fn Keeping.of(members: [Member], sent: Pacing) -> Keeping {
  keepers = members.filter(
    it => it.source == :kept and it.pacing.ruler == sent.ruler and it.pacing.margins == sent.margins
  )
  keeper_names = keepers.map(it => it.pacing.name)
  own_id = keepers.first_where(it => is_same_name(it.pacing.name, sent.name))?.id
  match own_id {
    none if keepers.is_empty() => :not_kept
    none => :under_other_names(keeper_names)
    some(id) if keepers.size == 1 => :under_own_name(id)
    some(id) => :under_own_and_other_names(id, keeper_names)
  }
}

// The friend who takes the link's place.
fn Keeping.own_id(self) -> Text? {
  match self {
    :not_kept | :under_other_names(_) => none
    :under_own_name(id) | :under_own_and_other_names(id, _) => id
  }
}

spec fn Member.is_copy_of(self, sent: Pacing) -> Bool {
  @source == :kept
    and @pacing.ruler == sent.ruler
    and @pacing.margins == sent.margins
    and is_same_name(@pacing.name, sent.name)
}

// `sent` is the ruler in the address.
pub fn of(people: [Member], sent: Pacing?) -> List<Member> {
  spec with_rulers = people.filter(it => it.source != :player(0))

  // Each of those is there once, and so is the ruler in the address unless it's been kept.
  claim if sent is some(pacing) and not people.any(it => it.is_copy_of(pacing)) {
    is_permutation(result, with_rulers + [Member { id: address_id, source: :address, pacing }])
  } else {
    is_permutation(result, with_rulers)
  }

  claim every i in 1..result.size {
    result[i - 1].pacing.ruler.halfway() <= result[i].pacing.ruler.halfway()
  }

  var members = people.filter(it => it.source != :player(0))
  if sent is some(pacing) and Keeping.of(people, pacing).own_id() is none {
    members.push(Member { id: address_id, source: :address, pacing })
  }

  members.sorted_by(it => (it.pacing.ruler.halfway(), text_order.sort_key(it.pacing.name)))
}

// The ruler in the address is still found once it's been kept.
pub fn find(members: [Member], id: Str, sent: Pacing?) -> Member? {
  kept_id = if id == address_id and sent is some(pacing) {
    Keeping.of(members, pacing).own_id()
  } else {
    none
  }

  members.first_where(it => it.id == (kept_id else id))
}

// One of the two who are compared, under the name and the color that they have there.
pub data Side { pacing: Pacing, has_turn: Bool }

// The player whose turn it is is "You", and nobody else gets their color.
pub fn as_compared(first: Member, second: Member, turn: Str) -> (Side, Side) {
  claim (result.0.pacing.name == "You") == (first.id == turn)
  claim (result.1.pacing.name == "You") == (second.id == turn)

  var (one, other) = (first.beside(second, turn), second.beside(first, turn))
  if one.tint == other.tint { one.tint = :other_friend }
  (
    Side { pacing: one, has_turn: first.id == turn },
    Side { pacing: other, has_turn: second.id == turn },
  )
}

fn Member.beside(self, partner: Member, turn: Str) -> Pacing {
  if @id == turn { return Pacing { ..@pacing, name: "You", tint: :you } }

  is_unclear =
    is_same_name(@pacing.name, "You") or (partner.id != turn and @could_pass_for(partner))
  Pacing { ..@pacing, name: if is_unclear { @full_label() } else { @pacing.name }, tint: :friend }
}

// Only a link can have the same name as someone else, but anyone can be named "You (link)".
fn Member.could_pass_for(self, other: Member) -> Bool {
  (@source == :address and is_same_name(@pacing.name, other.pacing.name))
    or is_same_name(@pacing.name, other.full_label())
}

// In a list of everyone, only the link can have someone else's name.
pub fn Member.list_label(self) -> Text {
  if @source == :address { @full_label() } else { @pacing.name }
}

fn Member.full_label(self) -> Text {
  match @source {
    :player(_) => "{@pacing.name} (player)"
    :kept => "{@pacing.name} (kept friend)"
    :address => "{@pacing.name} (link)"
  }
}
