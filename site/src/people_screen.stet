// The organizer's list of people. For anyone else the query is refused.
import calls { Seen }
import icons { Icon }
import extra/data_table { FilterOption }
import widgets/dialog
import widgets/menus
import widgets/toasts
import ../../src/drivers
import ../../src/people { Person, Standing }
import ./layout { Field, Shell }

view PeopleScreen() at "/people" in Shell {
  live everyone = await Server.people.list()
  live newcomers = @everyone.filter(person => person.standing is :newcomer)
  live applicants = @everyone.filter(person => person.driving == :asked)
  var is_inviting = false

  <title>"People"</title>
  <main class="flow">
    <header>
      <h1>"People"</h1>
      <button class="primary" on.click={@is_inviting = true}>"Invite a member"</button>
    </header>
    if not @newcomers.is_empty() {
      <div class="card stack">
        <h2>"Waiting to be let in"</h2>
        <p class="muted">"Members can see the children's names, so let in only people you know."</p>
        <ul class="list">
          for person in @newcomers { <NewcomerRow person={person}/> }
        </ul>
      </div>
    }
    if not @applicants.is_empty() {
      <div class="card stack">
        <h2>"Asking to drive"</h2>
        <ul class="list">
          for person in @applicants { <ApplicantRow person={person}/> }
        </ul>
      </div>
    }
    <PeopleTable everyone={@everyone.filter(person => person.standing is not :newcomer)}/>
  </main>
  if @is_inviting { <InviteDialog on.close={@is_inviting = false}/> }
}

view NewcomerRow(person: Person) {
  live decision = calls.deciding_on(person)

  <li tabindex="-1">
    <div>{person.name} <small>{person.email}</small></div>
    <button aria-label="Let {person.name} in" on.click={await Server.people.let_in(person.id)}>
      "Let in"
    </button>
    <button
      class="ghost"
      aria-label="Turn {person.name} away"
      on.click={await Server.people.remove(@decision.seen)}
    >
      "Turn away"
    </button>
  </li>
}

view ApplicantRow(person: Person) {
  <li tabindex="-1">
    <div>{person.name} <small>{person.email}</small></div>
    <button aria-label="Approve {person.name}" on.click={await Server.drivers.approve(person.id)}>
      "Approve"
    </button>
    <button
      class="ghost"
      aria-label="Decline {person.name}"
      on.click={await Server.drivers.decline(person.id)}
    >
      "Decline"
    </button>
  </li>
}

view PeopleTable(everyone: List<Person>) {
  live columns = [
    data_table.column("name", "Name"),
    data_table.column("email", "Email"),
    data_table.column("standing", "Standing"),
    data_table.column("driving", "May drive"),
    data_table.column("seat", "Seat"),
    data_table.actions_column("Actions"),
  ]
  live table = data_table.table(everyone, person => person.id, @columns, default_sort: "name")

  <data_table.Search table={@table} label="Find a member"/>
  <data_table.Table table={@table} label="People">
    view cell(person, field) {
      match field {
        "standing" => <span class="badge">{standing_label(person.standing)}</span>
        "driving" => if person.standing is not :removed { <DrivingSwitch person={person}/> }
        "actions" => if not person.is_me and person.standing is not :sample {
          <PersonMenu person={person}/>
        }
        else => "{@table.cell_text(person, field)}"
      }
    }
  </data_table.Table>
  <data_table.Footer table={@table}/>
}

table standing_label(standing: Standing) -> Str {
  :newcomer  => "Waiting"
  :invited   => "Invited"
  :member    => "Member"
  :organizer => "Organizer"
  :removed   => "Removed"
  :sample    => "Sample"
}

view DrivingSwitch(person: Person) {
  fn revoke() {
    // allow(unchecked-edit): what matters is how they're listed now, which the server checks.
    seen = Seen.of(person)
    detail = "They're {person.seat else ""}. That seat will be emptied, which may send dinghies back to the beach."
    if person.is_driving
        and not await dialog.confirm(
          "Stop {person.name} driving?",
          detail,
          "Take away approval",
          is_destructive: true,
        ) {
      return
    }

    await Server.drivers.revoke(seen)
  }

  <input
    type="checkbox"
    role="switch"
    aria-label="{person.name} may drive"
    checked={person.driving == :approved}
    on.change={if checked { await Server.drivers.approve(person.id) } else { await revoke() }}
  />
}

view PersonMenu(person: Person) {
  action remove() {
    skip if running

    // allow(unchecked-edit): what matters is how they're listed now, which the server checks.
    seen = Seen.of(person)
    detail = "They won't be able to sign in, and any seat or entries of theirs will be given up."
    if await dialog.confirm("Remove {person.name}?", detail, "Remove", is_destructive: true) {
      await Server.people.remove(seen)
    }
  }

  <menus.Menu class="ghost icon" aria-label="More for {person.name}">
    view label() { <Icon name={icons.ellipsis}/> }
    if person.standing is :member | :organizer {
      is_organizer = person.standing is :organizer
      <menus.MenuItem on.click={Server.people.set_organizer(person.id, not is_organizer)}>
        if is_organizer { "Make an ordinary member" } else { "Make an organizer" }
      </menus.MenuItem>
    }
    if person.standing is :removed {
      <menus.MenuItem on.click={Server.people.restore(person.id)}>"Restore"</menus.MenuItem>
    } else {
      <menus.MenuItem on.click={remove()}>"Remove from the club"</menus.MenuItem>
    }
  </menus.Menu>
}

view InviteDialog(on.close) {
  <dialog.Dialog aria-label="Invite a member" on.close={on.close()}>
    <h2>"Invite a member"</h2>
    <form
      on.submit={
        await Server.people.invite(form)
        toasts.show("We've emailed them a link to choose a password.", kind: :success)
        await on.close()
      }
    >
      <Field label="Their name" name="name" required autocomplete="off"/>
      <Field label="Their email" name="email" type="email" required autocomplete="off"/>
      <footer>
        <button type="button" on.click={on.close()}>"Cancel"</button>
        <button class="primary">"Invite"</button>
      </footer>
    </form>
  </dialog.Dialog>
}
