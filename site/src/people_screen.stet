// The organizer's list of people. For anyone else the query is refused.
import calls
import widgets/dialog
import widgets/toasts
import ../../src/drivers { Candidate }
import ../../src/people { Person, Standing }
import ./layout { Field, Shell }
import ./people_table { PeopleTable }

view PeopleScreen() at "/people" in Shell {
  live everyone = await Server.people.list()
  live newcomers = @everyone.filter(person => person.standing is :newcomer)
  live applicants = @everyone.filter(person => person.driving == :asked)
  var is_inviting = false

  <title>"People"</title>
  <main class="flow">
    <header>
      <h1>"People"</h1>
      <button class="primary" on.click={@is_inviting = true}>"Invite a member"</button>
    </header>
    if not @newcomers.is_empty() {
      <div class="card stack">
        <h2>"Waiting to be let in"</h2>
        <p class="muted">"Members can see the children's names, so let in only people you know."</p>
        <ul class="list">
          for person in @newcomers { <NewcomerRow person={person}/> }
        </ul>
      </div>
    }
    if not @applicants.is_empty() {
      <div class="card stack">
        <h2>"Asking to drive"</h2>
        <ul class="list">
          for person in @applicants { <ApplicantRow person={person}/> }
        </ul>
      </div>
    }
    <PeopleTable everyone={@everyone.filter(person => person.standing is not :newcomer)}/>
  </main>
  if @is_inviting { <InviteDialog on.close={@is_inviting = false}/> }
}

view NewcomerRow(person: Person) {
  live decision = calls.deciding_on(person)

  <li tabindex="-1">
    <div>{person.name} <small>{person.email}</small></div>
    <button aria-label="Let {person.name} in" on.click={await Server.people.let_in(person.id)}>
      "Let in"
    </button>
    <button
      class="ghost"
      aria-label="Turn {person.name} away"
      on.click={await Server.people.remove(@decision.seen)}
    >
      "Turn away"
    </button>
  </li>
}

view ApplicantRow(person: Person) {
  live decision = calls.deciding_on(Candidate { id: person.id, name: person.name })

  <li tabindex="-1">
    <div>{person.name} <small>{person.email}</small></div>
    <button
      aria-label="Approve {person.name}"
      on.click={await Server.drivers.approve(@decision.seen)}
    >
      "Approve"
    </button>
    <button
      class="ghost"
      aria-label="Decline {person.name}"
      on.click={await Server.drivers.decline(person.id)}
    >
      "Decline"
    </button>
  </li>
}

view InviteDialog(on.close) {
  <dialog.Dialog aria-label="Invite a member" on.close={on.close()}>
    <h2>"Invite a member"</h2>
    <form
      on.submit={
        await Server.people.invite(form)
        toasts.show("We've emailed them a link to choose a password.", kind: :success)
        await on.close()
      }
    >
      <Field label="Their name" name="name" required autocomplete="off"/>
      <Field label="Their email" name="email" type="email" required autocomplete="off"/>
      <footer>
        <button type="button" on.click={on.close()}>"Cancel"</button>
        <button class="primary">"Invite"</button>
      </footer>
    </form>
  </dialog.Dialog>
}
