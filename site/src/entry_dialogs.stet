// The dialogs for entering a dinghy and for changing an entry.
import calls
import editing { Draft }
import widgets/dialog
import widgets/toasts
import ../../share/club { DinghyClass, SailColor }
import ../../share/places { Place }
import ../../src/entries { Dinghy, Entry }
import ../../src/harbor { Harbor, Sailor }
import ./drawings { Sailboat }
import ./layout { Field }
import ./member_picker { MemberPicker }
import ./roster { free_places }
import ./wording

pub view NewEntryDialog(harbor: Harbor, on.close) {
  var draft = Draft<Dinghy>.blank()
  var is_for_another = false

  fn announce(sailor: Str, place: Place) {
    toasts.show("{sailor} is {place.wording()}.", kind: :success)
  }

  <dialog.Dialog aria-label="Enter a dinghy" on.close={on.close()}>
    <h2>"Enter a dinghy"</h2>
    <form
      edits={edit @draft}
      key={1}
      on.submit={
        sailor = @draft.sailor.text()
        if @is_for_another {
          announce(sailor, await Server.entries.enter_for(form))
        } else {
          announce(sailor, await Server.entries.enter(form))
        }

        await on.close()
      }
    >
      <DinghyFields dinghy={edit @draft}/>
      if harbor.is_organizer { <FamilyFields is_for_another={edit @is_for_another}/> }
      <p class="muted">
        if free_places(harbor) > 0 {
          "There's a free place, so this dinghy will go straight afloat."
        } else {
          "This dinghy will be {Place.beach(harbor.beach.size + 1).wording()}."
        }
      </p>
      <footer>
        <button type="button" on.click={on.close()}>"Cancel"</button>
        <button class="primary">"Enter"</button>
      </footer>
    </form>
  </dialog.Dialog>
}

view FamilyFields(edit is_for_another: Bool) {
  <label>
    <input type="checkbox" checked={edit @is_for_another}/>
    "This is another member's entry"
  </label>
  if @is_for_another {
    <MemberPicker label="Whose?" is_choice={_ => true}/>
  }
}

pub view EntryDialog(sailor: Sailor, is_organizer: Bool, on.close) {
  var draft = Draft.of(sailor.entry.dinghy)
  live name = sailor.entry.dinghy.sailor

  <dialog.Dialog aria-label="{@name}'s entry" on.close={on.close()}>
    <h2>"{@name}'s entry"</h2>
    <form
      edits={edit @draft}
      key={sailor.entry.number}
      on.submit={
        await Server.entries.update(sailor.entry.number, form)
        await on.close()
      }
    >
      <DinghyFields dinghy={edit @draft}/>
      <p class="muted">
        "{@name} is {sailor.place.wording()}. Editing keeps that place."
        if not is_organizer { " Only an organizer can change the sailor's name." }
      </p>
      <footer>
        <WithdrawButton entry={sailor.entry}/>
        <button type="button" on.click={on.close()}>"Cancel"</button>
        <button class="primary">"Save"</button>
      </footer>
    </form>
  </dialog.Dialog>
}

view WithdrawButton(entry: Entry) {
  live decision = calls.deciding_on(entry)

  <button
    type="button"
    class="ghost danger withdraw"
    on.click={
      detail = "Everyone behind moves up, and a new entry would start at the back."
      question = "Withdraw {entry.dinghy.sailor}?"
      if await dialog.confirm(
        question,
        detail,
        "Withdraw",
        "Keep the place",
        is_destructive: true,
      ) {
        await Server.entries.withdraw(@decision.seen)
      }
    }
  >
    "Withdraw entry"
  </button>
}

view DinghyFields(edit dinghy: Draft<Dinghy>) {
  live class = @dinghy.class.value() else DinghyClass.optimist

  <Field label="Sailor's name" value={edit @dinghy.sailor} required autocomplete="off" autofocus/>
  <div class="pair">
    <label>
      "Class"
      <select value={edit @dinghy.class}>
        for choice in DinghyClass.all {
          <option value={choice.name}>
            {if choice is :other { "Another class" } else { choice.label }}
          </option>
        }
      </select>
    </label>
    <Field label="Sail number, if any" value={edit @dinghy.sail_number} autocomplete="off"/>
  </div>
  <fieldset>
    <legend>"Sail color"</legend>
    <div class="sails">
      for color in SailColor.all {
        <label>
          <input type="radio" value={color.name} checked={edit @dinghy.color}/>
          <Sailboat class={@class} color={color}/>
          <span class="sr-only">{color.label}</span>
        </label>
      }
    </div>
  </fieldset>
}
