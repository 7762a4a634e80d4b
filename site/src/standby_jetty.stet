// The standbys, who wait in order on a jetty.
import ../../src/harbor { Harbor }
import ./drawings { Volunteer }
import ./roster { may_stand_by }
import ./standby_buttons { AddStandbyButton, ChangeOfferButton, StandByButton }

pub view StandbyJetty(harbor: Harbor) {
  <section class="jetty standbys" aria-labelledby="standbys">
    <h2 id="standbys">"Standing by"</h2>
    if harbor.standbys.is_empty() {
      <p>"Nobody is standing by."</p>
    } else {
      <ol>
        for i, standby in harbor.standbys {
          <li class.mine={standby.is_me}>
            <span class="turn">"{i + 1}"</span>
            <Volunteer may_drive={standby.offer is :drive}/>
            <div class="planks"></div>
            <b>
              {if standby.is_me { "You" } else { standby.name }}
            </b>
            <small>{standby.offer.wording}</small>
            if standby.may_change { <ChangeOfferButton standby={standby}/> }
          </li>
        }
      </ol>
    }
    if not harbor.is_over {
      <p>
        "When a boat is one person short, a standby steps in. Those who offered only to help go first for a helper's seat."
      </p>
    }
    <div class="row">
      if may_stand_by(harbor) { <StandByButton may_drive={harbor.may_drive}/> }
      if harbor.is_organizer { <AddStandbyButton harbor={harbor}/> }
    </div>
  </section>
}
