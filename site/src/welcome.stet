// What people see before they can see the roster. Its boats are made up, and show no real entries.
import ../../share/club { DinghyClass, SailColor }
import ./drawings { Headland, Motorboat, Sailboat }

const flock: [(DinghyClass, SailColor)] = [
  (:optimist, :yellow), (:topper, :pink), (:feva, :green), (:optimist, :red), (:tera, :white),
]

pub view Welcome(children: view()) {
  <main class="welcome">
    <div class="picture">
      <div class="sky">
        <Headland/>
        <h1>"Safety Boat Roster"</h1>
        <p>
          "Every safety boat that we crew gets more children racing. Enter a dinghy, take a seat, or do both."
        </p>
      </div>
      <div class="sea">
        <Motorboat has_driver={true} has_helper={true}/>
        for i, (class, color) in flock key i { <Sailboat class={class} color={color}/> }
      </div>
      <div class="beach"></div>
    </div>
    children()
  </main>
}

// What a newcomer gets in place of the roster.
pub view Waiting() {
  task live { await Server.follow_changes() }

  <div class="card stack">
    <h2>"You're nearly aboard"</h2>
    <p>
      "The roster names children, so the organizer lets each new member in. We'll email you when that's done."
    </p>
    <div class="row">
      <a href="/account">"Your account"</a>
      <button class="end" on.click={Server.sign_out("/")}>"Sign out"</button>
    </div>
  </div>
}
