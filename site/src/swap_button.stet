// How an organizer has two members change places.
import calls { Seen }
import widgets/dialog
import widgets/toasts
import ../../src/harbor { Crew }
import ../../src/swaps { Outcome, Preview }
import ./member_picker { MemberPicker }

pub view SwapButton(crew: Crew, boat_name: Str) {
  // This is whoever had the seat when she pressed, even if someone else has stepped in since.
  var holder: Crew? = none

  <button
    class="small"
    aria-label="Swap {crew.name}, {boat_name}'s {crew.holding.post.noun}"
    on.click={@holder = crew}
  >
    "Swap"
  </button>
  if @holder is some(holder) { <SwapDialog holder={holder} on.close={@holder = none}/> }
}

view SwapDialog(holder: Crew, on.close) {
  <dialog.Dialog aria-label="Swap {holder.name}" on.close={on.close()}>
    <h2>"Swap {holder.name}"</h2>
    // allow(unchecked-edit): the field starts blank, and sending it saves nothing.
    <form
      on.submit={
        preview = await Server.swaps.preview(holder.holding.holder_id, form)
        await on.close()
        await ask(preview)
      }
    >
      <MemberPicker label="With whom?" is_choice={person => person.id != holder.holding.holder_id}/>
      <p class="muted">"You'll see where each would be before anything changes."</p>
      <footer>
        <button type="button" on.click={on.close()}>"Cancel"</button>
        <button class="primary">"Next"</button>
      </footer>
    </form>
  </dialog.Dialog>
}

// The question doesn't follow the harbor, or agreeing just after another organizer would swap the
// two back.
fn ask(preview: Preview) {
  question = "Swap {preview.holder.name} and {preview.chosen.name}?"
  places = "{outcome(preview.chosen)}, and {outcome(preview.holder)}."
  if await dialog.confirm(question, places, "Swap them") {
    // allow(unchecked-edit): it's the very preview that she read, which no refresh changes.
    await Server.swaps.agree(Seen.of(preview.swap))
    toasts.show("They've changed places.", kind: :success)
  }
}

fn outcome(person: Outcome) -> Text {
  match person.seat {
    some(seat) => "{person.name} would be {seat}"
    none => "{person.name} would have no seat"
  }
}
