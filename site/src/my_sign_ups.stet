// A member's own dinghies, and their seat or offer, so that they needn't search the picture for
// them.
import ../../src/harbor { Crew, Harbor, SafetyBoat, Sailor, Standby }
import ./drawings { Motorboat, Sailboat, Volunteer }
import ./roster
import ./seat_buttons { GiveUpButton }
import ./standby_buttons { ChangeOfferButton }
import ./wording

pub view MySignUps(harbor: Harbor, on.pick: Int) {
  live sailors = roster.everyone(harbor).filter(sailor => sailor.is_mine)
  live seat = roster.my_seat(harbor)
  live standby = roster.my_standby(harbor)
  live has_no_post = @seat is none and @standby is none

  <div class="card stack my-sign-ups" class.has-none={@sailors.is_empty() and @has_no_post}>
    <h2>"Your sign-ups"</h2>
    if @sailors.is_empty() { <p class="muted">"You haven't entered a dinghy."</p> }
    <ul>
      for sailor in @sailors key sailor.entry.number {
        <MyDinghy sailor={sailor} on.pick={on.pick(sailor.entry.number)}/>
      }
      if @seat is some((boat, crew)) { <MySeat boat={boat} crew={crew}/> }
      if @standby is some(standby) { <MyOffer standby={standby}/> }
    </ul>
    if @has_no_post {
      <p class="muted">"You haven't taken a seat in a safety boat."</p>
    }
  </div>
}

view MyDinghy(sailor: Sailor, on.pick) {
  live dinghy = sailor.entry.dinghy

  <li>
    <Sailboat class={@dinghy.class} color={@dinghy.color}/>
    <p>
      <b>{@dinghy.sailor}</b> " "
      <small class={if sailor.place is :afloat { "success" } else { "muted" }}>
        "is {sailor.place.wording()}"
      </small>
    </p>
    if sailor.may_change {
      <button class="small" aria-label="Change {@dinghy.sailor}'s entry" on.click={on.pick()}>
        "Change"
      </button>
    }
  </li>
}

view MySeat(boat: SafetyBoat, crew: Crew) {
  live empty = roster.empty_posts(boat)

  <li>
    <Motorboat has_driver={not @empty.has(:driver)} has_helper={not @empty.has(:helper)}/>
    <p>
      <b>"{boat.name}'s {crew.holding.post.noun}"</b> " "
      if @empty.is_empty() {
        <small class="success">"covering {boat.flock.size.with_noun("dinghy", "dinghies")}"</small>
      } else {
        <small class="muted">"waiting for {wording.crew_needed(boat)}"</small>
      }
    </p>
    if crew.may_change {
      <GiveUpButton crew={crew} boat_name={boat.name} class="small">"Give up"</GiveUpButton>
    }
  </li>
}

view MyOffer(standby: Standby) {
  <li>
    <Volunteer may_drive={standby.offer is :drive}/>
    <p><b>"You're standing by"</b> " " <small class="muted">{standby.offer.wording}</small></p>
    if standby.may_change { <ChangeOfferButton standby={standby}/> }
  </li>
}
