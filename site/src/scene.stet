// The picture of the regatta: crewed boats at sea with their flocks, the others at the jetty, and
// the waiting dinghies on the beach.
import ../../src/harbor { Harbor, SafetyBoat, Sailor }
import ./drawings { EmptySail, Motorboat, Sailboat }
import ./roster { empty_posts }
import ./seat_views { SeatView }
import ./wording

pub view Sea(harbor: Harbor, on.pick: Int) {
  <section class="sea" aria-labelledby="sea">
    <h2 id="sea">"Afloat"</h2>
    if harbor.crewed.is_empty() {
      <p class="calm">"The water is empty until a safety boat has both a driver and a helper."</p>
    }
    for boat in harbor.crewed {
      <Flotilla boat={boat} harbor={harbor} on.pick={on.pick(value)}/>
    }
  </section>
}

view Flotilla(boat: SafetyBoat, harbor: Harbor, on.pick: Int) {
  <article class="flotilla" class.has-swaps={harbor.is_organizer} aria-label={boat.name}>
    <header>
      <h3>{boat.name}</h3>
      for berth in boat.berths { <SeatView boat={boat} berth={berth} harbor={harbor}/> }
    </header>
    <Motorboat has_driver={true} has_helper={true}/>
    <ul class="dinghies flock" aria-label="Following {boat.name}">
      for sailor in boat.flock key sailor.entry.number {
        <DinghyTile sailor={sailor} on.pick={on.pick(value)}/>
      }
      for free in boat.flock.size..harbor.cover {
        <li class="free"><EmptySail/><small>"Free place"</small></li>
      }
    </ul>
  </article>
}

pub view Jetty(harbor: Harbor) {
  <section class="jetty" aria-labelledby="jetty">
    <h2 id="jetty">"Waiting for a crew"</h2>
    <div class="moorings">
      // The boats that are nearest to launching come first.
      for boat in harbor.moored.sorted_by(it => empty_posts(it).size) {
        <Mooring boat={boat} harbor={harbor}/>
      }
    </div>
  </section>
}

view Mooring(boat: SafetyBoat, harbor: Harbor) {
  live empty = empty_posts(boat)
  live lacks_a_standby =
    boat.berths.any(it => it.occupant is :vacancy(seat) and seat.standby is none)

  <article class="mooring" aria-label={boat.name}>
    <header>
      <Motorboat has_driver={not @empty.has(:driver)} has_helper={not @empty.has(:helper)}/>
      <hgroup><h3>{boat.name}</h3><p>"Needs {wording.crew_needed(boat)}"</p></hgroup>
    </header>
    for berth in boat.berths { <SeatView boat={boat} berth={berth} harbor={harbor}/> }
    if @empty.size == 2 and @lacks_a_standby and not harbor.next_to_launch.is_empty() {
      <p class="full-crew">
        "A full crew would launch {wording.by_family(harbor.next_to_launch)}."
      </p>
    }
  </article>
}

pub view Beach(harbor: Harbor, on.pick: Int) {
  <section class="beach" aria-labelledby="beach">
    <h2 id="beach">"On the beach"</h2>
    if harbor.beach.is_empty() {
      <p>"Nobody is waiting."</p>
    } else {
      <p>"They launch in this order. The next crew takes the ones with orange numbers."</p>
    }
    <ol class="dinghies">
      for i, sailor in harbor.beach key sailor.entry.number {
        <DinghyTile
          sailor={sailor}
          on.pick={on.pick(value)}
          class.next={i < harbor.next_to_launch.size}
        />
      }
    </ol>
  </section>
}

view DinghyTile(sailor: Sailor, on.pick: Int, ...li) {
  live dinghy = sailor.entry.dinghy

  <li class.mine={sailor.is_mine} ...>
    if sailor.place is :beach(position) { <span class="position">"{position}"</span> }
    <Sailboat class={@dinghy.class} color={@dinghy.color}/>
    <b>{@dinghy.sailor}</b>
    <small>{wording.whose(sailor)}</small>
    if sailor.may_change {
      <button
        class="plain"
        aria-label="Open {@dinghy.sailor}'s entry"
        on.click={on.pick(sailor.entry.number)}
      ></button>
    }
  </li>
}
