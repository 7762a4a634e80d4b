// The buttons and dialogs for standing by, changing an offer and standing down.
import widgets/dialog
import widgets/toasts
import ../../share/club { StandbyOffer }
import ../../src/harbor { Harbor, Standby }
import ../../src/standbys
import ./member_picker { MemberPicker }

pub view StandByButton(may_drive: Bool) {
  var is_open = false

  <button on.click={@is_open = true}>"Stand by"</button>
  if @is_open {
    <dialog.Dialog aria-label="Stand by" on.close={@is_open = false}>
      <h2>"Stand by"</h2>
      // allow(unchecked-edit): it replaces nothing, since someone who is on the list is refused.
      <form
        on.submit={
          announce("You're", await Server.standbys.join(form))
          @is_open = false
        }
      >
        <OfferField may_drive={may_drive}/>
        <p>{consent("You")}</p>
        <footer>
          <button type="button" on.click={@is_open = false}>"Cancel"</button>
          <button class="primary">"Join the list"</button>
        </footer>
      </form>
    </dialog.Dialog>
  }
}

// An organizer's way to put another member on the list.
pub view AddStandbyButton(harbor: Harbor) {
  var is_open = false

  <button on.click={@is_open = true}>"Add a standby"</button>
  if @is_open {
    <AddStandbyDialog harbor={harbor} on.close={@is_open = false}/>
  }
}

view AddStandbyDialog(harbor: Harbor, on.close) {
  <dialog.Dialog aria-label="Add a standby" on.close={on.close()}>
    <h2>"Add a standby"</h2>
    // allow(unchecked-edit): it replaces nothing, since someone who is on the list is refused.
    <form
      on.submit={
        announce("They're", await Server.standbys.join_for(form))
        await on.close()
      }
    >
      <MemberPicker
        label="Who has offered?"
        is_choice={
          person => person.seat is none and not harbor.standbys.any(it => it.id == person.id)
        }
        no_options="Nobody like that is free."
      />
      <OfferField may_drive={true}/>
      <p>{consent("They")}</p>
      <footer>
        <button type="button" on.click={on.close()}>"Cancel"</button>
        <button class="primary">"Add to the list"</button>
      </footer>
    </form>
  </dialog.Dialog>
}

view OfferField(may_drive: Bool) {
  <div>
    <label>
      "Standing by"
      <select name="offer" value="help">
        for offer in StandbyOffer.all if offer is :help or may_drive {
          <option value={offer.name}>{offer.wording}</option>
        }
      </select>
    </label>
  </div>
}

pub view ChangeOfferButton(standby: Standby) {
  var is_open = false

  <button
    class="small"
    aria-label={if standby.is_me { "Change your offer" } else { "Change {standby.name}'s offer" }}
    on.click={@is_open = true}
  >
    "Change"
  </button>
  if @is_open {
    <OfferDialog standby={standby} on.close={@is_open = false}/>
  }
}

view OfferDialog(standby: Standby, on.close) {
  live title = if standby.is_me { "Your offer" } else { "{standby.name}'s offer" }
  live who = if standby.is_me { "You" } else { "They" }

  fn change_to(offer: StandbyOffer) {
    announce("{@who}'re", await Server.standbys.change_offer(standby.id, offer))
    await on.close()
  }

  <dialog.Dialog aria-label={@title} on.close={on.close()}>
    <h2>{@title}</h2>
    <p>
      "{@who}'re standing by {standby.offer.wording}. A new offer keeps that place on the list."
    </p>
    <p>{consent(@who)}</p>
    <footer>
      <button class="danger" on.click={await Server.standbys.stand_down(standby.id)}>
        "Stand down"
      </button>
      <button on.click={on.close()} autofocus>"Cancel"</button>
      if standby.offer is :drive {
        <button on.click={await change_to(:help)}>"Offer only to help"</button>
      } else if standby.may_drive {
        <button on.click={await change_to(:drive)}>"Offer to drive or help"</button>
      }
    </footer>
  </dialog.Dialog>
}

fn consent(who: Str) -> Text {
  "{who} may be seated without being asked again, as soon as a boat is one person short."
}

// Someone who steps in by their own change isn't mailed, so this is how they hear of it.
fn announce(subject: Str, seat: Text?) {
  toasts.show("{subject} {seat else "standing by"}. Thank you!", kind: :success)
}
