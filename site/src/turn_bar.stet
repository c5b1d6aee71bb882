// Whose turn it is, and the controls for switching, adding, renaming and removing people.
import icons { Icon }
import widgets/dialog
import widgets/menus
import ./people
import ./player
import ./roster { Person, most_people }
import ./wording

pub view TurnBar() {
  var is_adding = false
  var is_removing = false
  var renamed: Person? = none

  <div class="turn-bar">
    <TurnChooser/>
    <button class="ghost" on.click={@is_adding = true}>
      <Icon name={icons.user_plus}/> "Add player"
    </button>
    <button class="ghost" disabled={player.person is none} on.click={@renamed = player.person}>
      <Icon name={icons.pencil}/> "Rename"
    </button>
    <button class="ghost" on.click={@is_removing = true}>
      <Icon name={icons.user_minus}/> "Remove…"
    </button>
  </div>
  if @is_adding {
    <NameDialog key="new" person={none} on.close={@is_adding = false}/>
  }
  if @is_removing { <RemovalDialog on.close={@is_removing = false}/> }
  if @renamed is some(person) {
    <NameDialog key={person.id} person={person} on.close={@renamed = none}/>
  }
}

// A select would keep the focus and take the keys 1 and 2 for the start of a name.
view TurnChooser() {
  <menus.Menu id="turn" class="turn" popup_label="Players">
    view label() {
      <span class="whose">
        if player.person is some(person) {
          "Turn: " <strong>{person.name()}</strong>
        } else {
          "Choose a player"
        }
      </span>
      <Icon name={icons.chevron_down}/>
    }
    for person in people.roster.players() {
      <menus.RadioItem checked={person.id == player.id} on.click={player.give_turn(person.id)}>
        <span class="option">{person.name()}</span>
      </menus.RadioItem>
    }
  </menus.Menu>
}

// Renames the person, or adds a player if that's none.
view NameDialog(person: Person?, on.close) {
  var typed: Text = person?.name() else ""
  var refusal: Text? = none
  live title = if person is some(it) { "Rename {it.name()}" } else { "Add a player" }

  fn save() {
    {
      if person is some(it) {
        people.rename(it.id, @typed)
      } else {
        player.give_turn(people.add_player(@typed))
      }
    } catch reason {
      @refusal = wording.refusal(reason)
      return
    }

    on.close()
  }

  <dialog.Dialog aria-label={@title} on.close={on.close()}>
    <form on.submit={save()}>
      <h2>{@title}</h2>
      <label>
        "Name" <input autofocus autocomplete="off" value={edit @typed} on.input={@refusal = none}/>
      </label>
      if @refusal is some(refusal) { <p class="danger" role="alert">{refusal}</p> }
      <footer>
        <button type="button" on.click={on.close()}>"Cancel"</button>
        <button class="primary">
          if person is none { "Add" } else { "Save" }
        </button>
      </footer>
    </form>
  </dialog.Dialog>
}

view RemovalDialog(on.close) {
  var refusal: Text? = none

  action ask_to_remove(person: Person) {
    skip if running

    belongings = if person.role == :player { "answers" } else { "ruler" }
    detail = "Their name and their {belongings} will be erased from this browser."
    title = "Remove {person.name()}?"
    if await dialog.confirm(title, detail: detail, accept: "Remove", is_destructive: true) {
      people.remove(person.id) catch reason {
        @refusal = wording.refusal(reason)
        return
      }

      if person.id == player.id { player.give_turn_to_earliest() }
      on.close()
    }
  }

  <dialog.Dialog aria-label="Remove someone" on.close={on.close()}>
    <div class="stack">
      <header class="heading">
        <h2>"Remove someone"</h2>
        <button on.click={on.close()}>"Close"</button>
      </header>
      <p class="caption">"This browser holds {people.all.size} of at most {most_people} people."</p>
      if @refusal is some(refusal) { <p class="danger" role="alert">{refusal}</p> }
      <ul class="list">
        for person in people.all {
          <li>
            <div class="person">{person.name()} <small>{note_on(person)}</small></div>
            <button
              aria-label="Remove {person.name()}"
              disabled={not people.roster.can_remove(person.id)}
              on.click={ask_to_remove(person)}
            >
              "Remove"
            </button>
          </li>
        }
      </ul>
    </div>
  </dialog.Dialog>
}

fn note_on(person: Person) -> Text {
  if not people.roster.can_remove(person.id) { return wording.refusal(:last_player) }
  if person.role == :player { "Player" } else { "Kept friend" }
}
