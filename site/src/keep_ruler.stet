// Keeping the ruler that's in the address, and saying if it's kept already.
import router
import widgets/dialog
import widgets/toasts
import ./everyone
import ./line_up { Keeping }
import ./pacing { Pacing }
import ./people
import ./wording

// This is outside the view, so that it outlasts a visit to another screen.
var name_to_keep = ""

task suggest_senders_name {
  restart on router.url

  @name_to_keep = everyone.linked?.name else ""
}

pub view KeepRuler(sent: Pacing) {
  live keeping = Keeping.of(everyone.members, sent)

  match @keeping {
    // One form serves both, so that it keeps the focus when the ruler is kept under another name.
    :not_kept | :under_other_names(_) => <KeepForm sent={sent}>
      <WhereKept sent={sent} keeping={@keeping}/>
    </KeepForm>
    :under_own_and_other_names(_, _) => <div class="plate keep">
      <WhereKept sent={sent} keeping={@keeping}/>
    </div>
    :under_own_name(_) => {}
  }
}

view KeepForm(sent: Pacing, children: view()) {
  var refusal: Text? = none

  action keep(typed: Text) {
    skip if running

    {
      people.refresh_everyone()
      if people.roster.friend_named(typed) is some(kept) {
        title = "Replace {kept.name()}?"
        detail =
          "The ruler that's kept for {kept.name()} will be erased, and this one kept instead."
        if not await dialog.confirm(
          title,
          detail: detail,
          accept: "Replace",
          is_destructive: true,
        ) {
          return
        }

        people.replace_friend(kept.id, typed, sent)
      } else {
        people.keep_friend(typed, sent)
      }
    } catch reason {
      @refusal = wording.refusal(reason)
      return
    }

    @refusal = none
    toasts.show("Ruler kept", kind: :success)
  }

  <form class="plate keep" on.submit={keep(@name_to_keep)}>
    children()
    <label>
      "Keep it as"
      <input autocomplete="off" value={edit @name_to_keep} on.input={@refusal = none}/>
    </label>
    <button>"Keep"</button>
    if @refusal is some(refusal) { <p class="danger" role="alert">{refusal}</p> }
  </form>
}

view WhereKept(sent: Pacing, keeping: Keeping) {
  if keeping is :under_other_names(keepers) | :under_own_and_other_names(_, keepers) {
    <p>"This ruler is already kept as {wording.series(keepers)}."</p>
  } else {
    <p>"The ruler from {sent.name} is only in this link, until you keep it."</p>
  }
}
