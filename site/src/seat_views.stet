// A seat in a safety boat: who is in it, or what taking it would do.
import avatar { Avatar }
import icons { Icon }
import ../../share/club { Post }
import ../../src/harbor { Berth, Crew, Harbor, SafetyBoat, Vacancy }
import ./drawings { Sailboat }
import ./member_picker { AssignButton }
import ./roster { empty_posts }
import ./seat_buttons { GiveUpButton, VolunteerButton }
import ./swap_button { SwapButton }
import ./wording

pub view SeatView(boat: SafetyBoat, berth: Berth, harbor: Harbor) {
  match berth.occupant {
    :crew(crew) => <FilledSeat boat={boat} crew={crew} harbor={harbor}/>
    :vacancy(vacancy) => <EmptySeat
      boat={boat}
      post={berth.post}
      vacancy={vacancy}
      harbor={harbor}
    />
  }
}

view FilledSeat(boat: SafetyBoat, crew: Crew, harbor: Harbor) {
  <div class="seat filled">
    <Avatar name={crew.name}/>
    <p>
      <small>{crew.holding.post.label}</small> <b>
        {if crew.is_me { "You" } else { crew.name }}
      </b>
    </p>
    if harbor.is_organizer { <SwapButton crew={crew} boat_name={boat.name}/> }
    if crew.may_change {
      <GiveUpButton
        crew={crew}
        boat_name={boat.name}
        class="ghost icon small"
        data-tip="Give up this seat"
      >
        <Icon name={icons.x}/>
      </GiveUpButton>
    }
  </div>
}

view EmptySeat(boat: SafetyBoat, post: Post, vacancy: Vacancy, harbor: Harbor) {
  <div class="seat vacant" class.decisive={not vacancy.launches.is_empty()}>
    <h4>"{post.label} wanted"</h4>
    is_alone = empty_posts(boat).has(post.other()) and vacancy.standby is none
    if is_alone and harbor.beach.is_empty() {
      <p>
        "Nobody is waiting. With a {post.other().noun} too, it opens {wording.places(harbor.cover)}."
      </p>
    } else if is_alone {
      <p>"Nobody gets afloat until there's a {post.other().noun} too."</p>
    } else if vacancy.launches.is_empty() {
      <p>"Nobody is waiting. This seat opens {wording.places(harbor.cover)} for later entries."</p>
    } else {
      <p>"This seat gets {wording.children(vacancy.launches.size)} afloat:"</p>
      <ul class="launches">
        for sailor in vacancy.launches key sailor.entry.number {
          dinghy = sailor.entry.dinghy
          <li class.mine={sailor.is_mine}>
            <Sailboat class={dinghy.class} color={dinghy.color}/>
            <span><b>{dinghy.sailor}</b> " " <small>{wording.whose(sailor)}</small></span>
          </li>
        }
      </ul>
    }
    if vacancy.standby is some(name) {
      <p>"{name} would step in as {post.other().noun}."</p>
    }
    <div class="row">
      <VolunteerButton boat={boat} post={post} vacancy={vacancy}/>
      if harbor.is_organizer { <AssignButton boat={boat} post={post}/> }
    </div>
  </div>
}
