// Everyone who has been let in, with what an organizer can do about each.
import calls { Seen }
import icons { Icon }
import extra/data_table
import widgets/dialog
import widgets/menus
import ../../src/drivers { Candidate }
import ../../src/people { Person, Standing }
import ./wording

pub view PeopleTable(everyone: List<Person>) {
  live columns = [
    data_table.column("name", "Name", cell_class: "typed"),
    data_table.column("email", "Email", cell_class: "typed"),
    data_table.column("standing", "Standing"),
    data_table.column("driving", "May drive"),
    data_table.column("seat", "Seat", cell_class: "typed"),
    data_table.actions_column("Actions"),
  ]
  live table = data_table.table(everyone, person => person.id, @columns, default_sort: "name")

  <data_table.Search table={@table} label="Find a member"/>
  <data_table.Table table={@table} label="People" class="people">
    view cell(person, field) {
      match field {
        "standing" => <span class="badge">{standing_label(person.standing)}</span>
        "driving" => if person.standing is not :removed { <DrivingSwitch person={person}/> }
        "actions" => if not person.is_me and person.standing is not :sample {
          <PersonMenu person={person}/>
        }
        else => "{@table.cell_text(person, field)}"
      }
    }
  </data_table.Table>
  <data_table.Footer table={@table}/>
}

table standing_label(standing: Standing) -> Str {
  :newcomer  => "Waiting"
  :invited   => "Invited"
  :member    => "Member"
  :organizer => "Organizer"
  :removed   => "Removed"
  :sample    => "Sample"
}

view DrivingSwitch(person: Person) {
  live decision = calls.deciding_on(Candidate { id: person.id, name: person.name })

  fn revoke() {
    // allow(unchecked-edit): what matters is how they're listed now, which the server checks.
    seen = Seen.of(person)
    if person.is_driving and not await agrees_to_unseat(person) { return }
    await Server.drivers.revoke(seen)
  }

  <input
    type="checkbox"
    role="switch"
    aria-label="{person.name} may drive"
    checked={person.driving == :approved}
    on.change={if checked { await Server.drivers.approve(@decision.seen) } else { await revoke() }}
  />
}

fn agrees_to_unseat(driver: Person) -> Bool {
  seat = driver.seat else panic("a driver has a seat")
  cost = driver.standby.map(wording.replaced_by)
    else "That seat will be emptied, which may send dinghies back to the beach."
  question = "Stop {driver.name} driving?"
  await dialog.confirm(
    question,
    "They're {seat}. {cost}",
    "Take away approval",
    is_destructive: true,
  )
}

view PersonMenu(person: Person) {
  action remove() {
    skip if running

    // allow(unchecked-edit): what matters is how they're listed now, which the server checks.
    seen = Seen.of(person)
    var detail =
      "They won't be able to sign in, and any seat or entries of theirs will be given up."
    if person.standby is some(name) { detail.add(" {name} will step in.") }
    if await dialog.confirm("Remove {person.name}?", detail, "Remove", is_destructive: true) {
      await Server.people.remove(seen)
    }
  }

  <menus.Menu class="ghost icon" aria-label="More for {person.name}">
    view label() { <Icon name={icons.ellipsis}/> }
    if person.standing is :member | :organizer {
      is_organizer = person.standing is :organizer
      <menus.MenuItem on.click={Server.people.set_organizer(person.id, not is_organizer)}>
        if is_organizer { "Make an ordinary member" } else { "Make an organizer" }
      </menus.MenuItem>
    }
    if person.standing is :removed {
      <menus.MenuItem on.click={Server.people.restore(person.id)}>"Restore"</menus.MenuItem>
    } else {
      <menus.MenuItem on.click={remove()}>"Remove from the club"</menus.MenuItem>
    }
  </menus.Menu>
}
