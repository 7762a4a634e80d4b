// The organizer's list of safety boats.
import calls { Seen }
import editing { Draft }
import locale
import widgets/dialog
import ../../src/boats { Boat }

pub view BoatList(boats: List<Boat>) {
  <div class="card stack">
    <h2>"Safety boats"</h2>
    if boats.is_empty() {
      <p class="muted">"There are none yet. Add the first by its name."</p>
    }
    <ul class="list">
      for boat in boats { <BoatRow boat={boat}/> }
    </ul>
    <form
      class="row"
      on.submit={
        await Server.boats.add(form)
        form.reset()
      }
    >
      <div>
        <input name="name" aria-label="New boat's name" placeholder="New boat's name" required/>
      </div>
      <button>"Add boat"</button>
    </form>
  </div>
}

view BoatRow(boat: Boat) {
  var is_renaming = false

  fn remove() {
    // allow(unchecked-edit): the cost keeps changing, and the question states it afresh.
    seen = Seen.of(boat)
    if await dialog.confirm("Remove {boat.name}?", cost(boat), "Remove", is_destructive: true) {
      await Server.boats.remove(seen)
    }
  }

  <li tabindex="-1">
    if @is_renaming {
      <RenameForm boat={boat} on.close={@is_renaming = false}/>
    } else {
      <div>
        {boat.name}
        <small>
          {if boat.crew.is_empty() { "No crew yet" } else { locale.list(boat.crew) }}
        </small>
      </div>
      <button class="ghost" aria-label="Rename {boat.name}" on.click={@is_renaming = true}>
        "Rename"
      </button>
      <button class="ghost danger" aria-label="Remove {boat.name}" on.click={await remove()}>
        "Remove"
      </button>
    }
  </li>
}

fn cost(boat: Boat) -> Text {
  if boat.crew.is_empty() { return "Nobody has a seat in it." }
  unseated = "{locale.list(boat.crew)} will be left with no seat"
  if boat.returning == 0 { return "{unseated}." }
  "{unseated}, and {boat.returning.with_noun("dinghy", "dinghies")} will go back to the beach."
}

view RenameForm(boat: Boat, on.close) {
  var draft = Draft.of(boat.name)

  <form
    class="row"
    edits={edit @draft}
    key={boat.id}
    on.submit={
      await Server.boats.rename(boat.id, form)
      await on.close()
    }
  >
    <div><input aria-label="Boat's name" value={edit @draft} required autofocus/></div>
    <button>"Rename"</button>
    <button type="button" class="ghost" on.click={on.close()}>"Cancel"</button>
  </form>
}
