// Which two of the line-up are compared, and the two lists to choose them from.
import router
import ./everyone
import ./line_up { Member }
import ./player

// The ids of the two who are compared. Until someone chooses, they're this player and the link.
var chosen: (Text, Text)? = none

live ids: (Text, Text) = @chosen else (player.id, line_up.address_id)
pub live first = line_up.find(everyone.members, @ids.0, everyone.linked)

pub live second =
  line_up.find(everyone.members.filter(it => it.id != @first?.id), @ids.1, everyone.linked)

task follow_new_link {
  restart on router.url

  reset()
}

pub fn reset() { @chosen = none }

// Choosing the one who's already on the other side swaps the two.
fn choose_first(id: Str) {
  @chosen = (id, if id == @second?.id { @ids.0 } else { @ids.1 })
}

fn choose_second(id: Str) {
  @chosen = (if id == @first?.id { @ids.1 } else { @ids.0 }, id)
}

pub fn is_compared(id: Str) -> Bool { id == @first?.id or id == @second?.id }

pub fn scroll_into_view() { Window.scroll_to("choosers") }

pub view Choosers() {
  <div id="choosers" class="choosers">
    <Chooser label="Compare this ruler" member={@first} on.choose={choose_first(value)}/>
    <Chooser label="With this one" member={@second} on.choose={choose_second(value)}/>
  </div>
}

view Chooser(label: Str, member: Member?, on.choose: Text) {
  <label>
    {label}
    <select value={member?.id else ""} on.change={on.choose(value)}>
      if member is none { <option value="">"Choose someone"</option> }
      for it in everyone.members {
        <option value={it.id}>{it.list_label()}</option>
      }
    </select>
  </label>
}
