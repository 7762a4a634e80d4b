// How an organizer signs someone else up.
import text_search
import widgets/combobox { Option, SearchableSelect }
import widgets/dialog
import ../../share/club { Post }
import ../../src/harbor { SafetyBoat }
import ../../src/people { Person }
import ../../src/seats

// Two members may have one name. The sample's have no address.
fn name_and_address(person: Person) -> Text {
  if person.standing is :sample { person.name } else { "{person.name} ({person.email})" }
}

// A field called member_id. Its choices are the club's members for whom `is_choice` is true.
pub view MemberPicker(
  label: Str,
  is_choice: fn(Person) -> Bool,
  no_options: Str = "No member has that name.",
) {
  var search = ""
  live everyone = Server.people.list()
  live choices = (@everyone else []).filter(person => {
    person.standing is not (:newcomer | :removed) and is_choice(person)
  })

  live options = @choices
    .map(person => Option { value: person.id, label: name_and_address(person) })
    .filter(option => text_search.contains(option.label, @search))
    .sorted_by(option => option.label[..])

  <div>
    <label>
      {label}
      <SearchableSelect
        name="member_id"
        options={@options}
        mode={:auto_highlight}
        no_options={no_options}
        on.search={@search = value}
        style.width="100%"
        required
      />
    </label>
  </div>
}

pub view AssignButton(boat: SafetyBoat, post: Post) {
  var is_open = false

  <button aria-label="Seat someone as {boat.name}'s {post.noun}" on.click={@is_open = true}>
    "Seat someone"
  </button>
  if @is_open {
    <AssignDialog boat={boat} post={post} on.close={@is_open = false}/>
  }
}

view AssignDialog(boat: SafetyBoat, post: Post, on.close) {
  <dialog.Dialog aria-label="Seat someone" on.close={on.close()}>
    <h2>"{boat.name}'s {post.noun}"</h2>
    // allow(unchecked-edit): the field starts blank, and a seat that has been filled is refused.
    <form on.submit={await Server.seats.assign(boat.id, post, form)}>
      <MemberPicker
        label="Who has offered?"
        is_choice={
          person => person.seat is none and (post is :helper or person.driving == :approved)
        }
        no_options="Nobody like that is free."
      />
      <p class="muted">
        match post {
          :driver => "These are the approved drivers who have no seat yet."
          :helper => "These are the members who have no seat yet."
        }
      </p>
      <footer>
        <button type="button" on.click={on.close()}>"Cancel"</button>
        <button class="primary">"Give them the seat"</button>
      </footer>
    </form>
  </dialog.Dialog>
}
