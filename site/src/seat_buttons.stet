// The buttons that fill a seat and empty it.
import calls { Seen }
import widgets/dialog
import widgets/toasts
import ../../share/club { Post }
import ../../src/drivers
import ../../src/harbor { Crew, SafetyBoat, Vacancy }
import ../../src/seats
import ./wording

pub view VolunteerButton(boat: SafetyBoat, post: Post, vacancy: Vacancy) {
  live seat = "{boat.name}'s {post.noun}"

  fn board(is_moving: Bool) {
    thanks = "You're {@seat}. Thank you!"
    if is_moving {
      await Server.seats.move(boat.id, post)
    } else {
      await Server.seats.take_seat(boat.id, post)
    }

    toasts.show(thanks, kind: :success)
  }

  match vacancy.seat_action {
    :take_seat | :move => {
      is_moving = vacancy.seat_action is :move
      label = if is_moving { "Move to this seat" } else { "Take this seat" }
      <button
        class.primary={not vacancy.launches.is_empty()}
        aria-label="{label}, as {@seat}"
        on.click={await board(is_moving)}
      >
        {label}
      </button>
    }
    :ask_to_drive => <button
      aria-label="Ask to be approved, as {@seat}"
      on.click={await Server.drivers.ask()}
    >
      "Ask to be approved"
    </button>
    :await_approval => <small class="muted">"You've asked the organizer to approve you."</small>
    :nothing => {}
  }
}

pub view GiveUpButton(crew: Crew, boat_name: Str, children: view(), ...button) {
  live whose = if crew.is_me { "your" } else { "{crew.name}'s" }

  <button
    aria-label="Give up {@whose} seat in {boat_name}"
    on.click={
      // allow(unchecked-edit): the cost keeps changing, and the question states it afresh.
      seen = Seen.of(crew.holding)
      question = "Give up {@whose} seat in {boat_name}?"
      if await dialog.confirm(question, cost(crew), "Give it up", "Keep it", is_destructive: true) {
        await Server.seats.give_up(seen)
      }
    }
    ...
  >
    children()
  </button>
}

fn cost(crew: Crew) -> Text {
  if crew.standby is some(name) { return wording.replaced_by(name) }
  if crew.returning.is_empty() { return "Nobody will lose a racing place." }
  "{wording.first_names(crew.returning)} will go back to the beach, at the front of the queue."
}
