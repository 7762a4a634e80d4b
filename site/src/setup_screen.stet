// Where the organizer sets up the regatta. For anyone else the query is refused.
import calls { Edit, Seen }
import editing { Draft }
import locale
import widgets/dialog
import widgets/toasts
import ../../src/regatta { Details, Setup, SignUps }
import ../../src/sample
import ./boat_list { BoatList }
import ./layout { Field, Shell }

view SetupScreen() at "/setup" in Shell {
  live setup = await Server.regatta.setup()

  <title>"Set up"</title>
  <main class="flow">
    <h1>"Set up"</h1>
    <div class="columns">
      <div class="stack">
        <DetailsForm details={@setup.details}/>
        <StartOver sign_ups={@setup.sign_ups} has_sample={@setup.has_sample}/>
      </div>
      <div class="stack">
        <BoatList boats={@setup.boats}/>
        <CoverForm setup={@setup}/>
      </div>
    </div>
  </main>
}

// A save that would change the day, and the sign-ups that there were at that moment.
data NewDay { change: Edit<Details>, sign_ups: SignUps }

view DetailsForm(details: Details) {
  var draft = Draft.of(details)
  var new_day: NewDay? = none

  // The server says when to ask, since someone may have signed up while this screen was open.
  fn save(change: Edit<Details>) {
    await Server.regatta.update(change) catch e {
      if e.code != "has_sign_ups" { fail e }
      setup = await Server.regatta.setup()
      @new_day = NewDay { change, sign_ups: setup.sign_ups }
      return
    }

    show_saved()
  }

  fn keep_sign_ups(chosen: NewDay) {
    @new_day = none
    await Server.regatta.postpone(chosen.change)
    show_saved()
  }

  fn save_as_next(chosen: NewDay) {
    @new_day = none

    // allow(unchecked-edit): these are the sign-ups that the question stated.
    await Server.regatta.save_as_next(Seen.of(chosen.sign_ups), chosen.change)
    show_saved()
  }

  <form class="card" edits={edit @draft} key={1} on.submit={await save(form)}>
    <h2>"The regatta"</h2>
    <Field label="Club" value={edit @draft.club} required/>
    <Field label="Title" value={edit @draft.title} required/>
    <Field label="Day" type="date" value={edit @draft.day}/>
    <div><label>"Notice to members" <textarea value={edit @draft.notice}></textarea></label></div>
    <footer><button class="primary">"Save"</button></footer>
  </form>
  if @new_day is some(new_day) {
    <NewDayDialog
      sign_ups={new_day.sign_ups}
      on.keep={await keep_sign_ups(new_day)}
      on.next={await save_as_next(new_day)}
      on.close={@new_day = none}
    />
  }
}

fn show_saved() { toasts.show("The regatta has been saved.", kind: :success) }

view NewDayDialog(sign_ups: SignUps, on.keep, on.next, on.close) {
  <dialog.AlertDialog aria-label="The same regatta, or the next one?" on.close={on.close()}>
    <h2>"The same regatta, or the next one?"</h2>
    <p>"This regatta has {counts(sign_ups)}."</p>
    <p>
      "If it's the same one, you can keep them. The next regatta clears them, which can't be undone."
    </p>
    <footer>
      <button on.click={on.close()}>"Cancel"</button>
      <button on.click={await on.keep()}>"Keep the sign-ups"</button>
      <button class="danger" on.click={await on.next()}>"It's the next regatta"</button>
    </footer>
  </dialog.AlertDialog>
}

fn counts(sign_ups: SignUps) -> Text {
  entries = sign_ups.entries.size.with_noun("entry", "entries")
  seats = sign_ups.seats.size.with_noun("seat", "seats")
  if sign_ups.standbys.is_empty() { return "{entries} and {seats}" }
  "{entries}, {seats} and {sign_ups.standbys.size.with_noun("standby", "standbys")}"
}

view CoverForm(setup: Setup) {
  var draft = Draft.of(setup.cover)

  <form
    class="card"
    edits={edit @draft}
    key={1}
    on.submit={
      await Server.regatta.set_cover(form)
      toasts.show("The cover has been changed.", kind: :success)
    }
  >
    <h2>"Safety cover"</h2>
    <Field
      label="Dinghies for each crewed boat"
      type="number"
      min="1"
      max="12"
      value={edit @draft}
      required
    />
    <p class="muted" role="status">
      if @draft.value() is some(cover) { {cover_effect(setup, cover)} }
    </p>
    <footer><button>"Change the cover"</button></footer>
  </form>
}

fn cover_effect(setup: Setup, cover: Int) -> Text {
  if cover == setup.cover {
    return "If you lower this, the last dinghies to be confirmed go back to the beach."
  }

  entries = setup.sign_ups.entries.size
  gain = min(entries, setup.crewed_boats * cover) - min(entries, setup.crewed_boats * setup.cover)
  dinghies = gain.abs().with_noun("dinghy", "dinghies")
  if gain > 0 { return "That would launch {dinghies}." }
  if gain < 0 { return "That would send {dinghies} back to the beach." }
  "That wouldn't move anyone now."
}

view StartOver(sign_ups: SignUps, has_sample: Bool) {
  fn start_next() {
    // allow(unchecked-edit): the cost keeps changing, and the question states it afresh.
    seen = Seen.of(sign_ups)
    detail = "This clears {counts(sign_ups)}, and can't be undone."
    if await dialog.confirm(
      "Start the next regatta?",
      detail,
      "Clear the roster",
      is_destructive: true,
    ) {
      await Server.regatta.start_next(seen)
    }
  }

  fn remove_sample() {
    children = await Server.sample.returning()
    who = if children.is_empty() {
      "No real child"
    } else {
      locale.list(children.map(it => it.sailor))
    }

    question = "Remove the sample's members?"
    detail = "{who} will go back to the beach."
    if await dialog.confirm(question, detail, "Remove them", is_destructive: true) {
      // allow(unchecked-edit): these are the children whom the question named.
      await Server.sample.remove(Seen.of(children))
    }
  }

  <div class="card stack">
    <h2>"Next spring"</h2>
    <p class="muted">
      "A new regatta starts with no entries, no standbys and empty seats. The members, boats and approved drivers stay."
    </p>
    <div class="row">
      <button on.click={await start_next()}>"Start the next regatta"</button>
      if has_sample {
        <button on.click={await remove_sample()}>"Remove the sample's members"</button>
      }
    </div>
  </div>
}
