// A member's own dinghies and seat, so that they needn't search the picture for them.
import ../../src/harbor { Harbor, Sailor }
import ./drawings { Sailboat }
import ./roster
import ./wording

pub view MySignUps(harbor: Harbor, on.pick: Int) {
  live sailors = roster.everyone(harbor).filter(sailor => sailor.is_mine)

  <div class="card stack my-sign-ups" class.wide-only={@sailors.is_empty()}>
    <h2>"Your sign-ups"</h2>
    if @sailors.is_empty() { <p class="muted">"You haven't entered a dinghy."</p> }
    <ul>
      for sailor in @sailors key sailor.entry.number {
        <MyDinghy sailor={sailor} on.pick={on.pick(sailor.entry.number)}/>
      }
    </ul>
  </div>
}

view MyDinghy(sailor: Sailor, on.pick) {
  live dinghy = sailor.entry.dinghy

  <li>
    <Sailboat class={@dinghy.class} color={@dinghy.color}/>
    <p>
      <b>{@dinghy.sailor}</b> " "
      <small class={if sailor.place is :afloat { "success" } else { "muted" }}>
        "is {wording.place(sailor.place)}"
      </small>
    </p>
    if sailor.may_change {
      <button class="small" aria-label="Change {@dinghy.sailor}'s entry" on.click={on.pick()}>
        "Change"
      </button>
    }
  </li>
}
