// Where the organizer sets up the regatta. For anyone else the query is refused.
import calls { Seen }
import editing { Draft }
import widgets/dialog
import widgets/toasts
import ../../src/regatta { Details, Setup, SignUps }
import ../../src/sample
import ./boat_list { BoatList }
import ./layout { Field, Shell }

view SetupScreen() at "/setup" in Shell {
  live setup = await Server.regatta.setup()

  <title>"Set up"</title>
  <main class="flow">
    <h1>"Set up"</h1>
    <div class="columns">
      <div class="stack">
        <DetailsForm details={@setup.details}/>
        <StartOver sign_ups={@setup.sign_ups} has_sample={@setup.has_sample}/>
      </div>
      <div class="stack">
        <BoatList boats={@setup.boats}/>
        <CoverForm setup={@setup}/>
      </div>
    </div>
  </main>
}

view DetailsForm(details: Details) {
  var draft = Draft.of(details)

  <form
    class="card"
    edits={edit @draft}
    key={1}
    on.submit={
      await Server.regatta.update(form)
      toasts.show("The regatta has been saved.", kind: :success)
    }
  >
    <h2>"The regatta"</h2>
    <Field label="Club" value={edit @draft.club} required/>
    <Field label="Title" value={edit @draft.title} required/>
    <Field label="Day" type="date" value={edit @draft.day}/>
    <div><label>"Notice to members" <textarea value={edit @draft.notice}></textarea></label></div>
    <footer><button class="primary">"Save"</button></footer>
  </form>
}

view CoverForm(setup: Setup) {
  var draft = Draft.of(setup.cover)

  <form
    class="card"
    edits={edit @draft}
    key={1}
    on.submit={
      await Server.regatta.set_cover(form)
      toasts.show("The cover has been changed.", kind: :success)
    }
  >
    <h2>"Safety cover"</h2>
    <Field
      label="Dinghies for each crewed boat"
      type="number"
      min="1"
      max="12"
      value={edit @draft}
      required
    />
    <p class="muted" role="status">
      if @draft.value() is some(cover) { {cover_effect(setup, cover)} }
    </p>
    <footer><button>"Change the cover"</button></footer>
  </form>
}

fn cover_effect(setup: Setup, cover: Int) -> Text {
  if cover == setup.cover {
    return "If you lower this, the last dinghies to be confirmed go back to the beach."
  }

  entries = setup.sign_ups.entries.size
  gain = min(entries, setup.crewed_boats * cover) - min(entries, setup.crewed_boats * setup.cover)
  dinghies = gain.abs().with_noun("dinghy", "dinghies")
  if gain > 0 { return "That would launch {dinghies}." }
  if gain < 0 { return "That would send {dinghies} back to the beach." }
  "That wouldn't move anyone now."
}

view StartOver(sign_ups: SignUps, has_sample: Bool) {
  fn start_next() {
    // allow(unchecked-edit): the cost keeps changing, and the question states it afresh.
    seen = Seen.of(sign_ups)
    entries = sign_ups.entries.size.with_noun("entry", "entries")
    seats = sign_ups.seats.size.with_noun("seat", "seats")
    detail = "This clears {entries} and {seats}, and can't be undone."
    if await dialog.confirm(
      "Start the next regatta?",
      detail,
      "Clear the roster",
      is_destructive: true,
    ) {
      await Server.regatta.start_next(seen)
    }
  }

  <div class="card stack">
    <h2>"Next spring"</h2>
    <p class="muted">
      "A new regatta starts with no entries and empty seats. The members, boats and approved drivers stay."
    </p>
    <div class="row">
      <button on.click={await start_next()}>"Start the next regatta"</button>
      if has_sample {
        <button on.click={await Server.sample.remove()}>"Remove the sample's members"</button>
      }
    </div>
  </div>
}
