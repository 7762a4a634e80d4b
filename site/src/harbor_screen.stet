// The first screen, which shows the whole regatta.
import locale
import ../../src/harbor { Harbor }
import ../../src/sample
import ./club_rule { ClubRule }
import ./drawings { Headland }
import ./entry_dialogs { EntryDialog, NewEntryDialog }
import ./layout { Shell }
import ./my_sign_ups { MySignUps }
import ./roster { afloat, everyone, may_stand_by, my_seat }
import ./sample_warning { SampleWarning }
import ./scene { Beach, Jetty, Sea }
import ./standby_jetty { StandbyJetty }
import ./wording

view HarborScreen() at "/" in Shell {
  live harbor = await Server.harbor.get()
  var is_entering = false

  // The dialog is kept here, since its dinghy may be launched or beached while it's open.
  var open_number: Int? = none
  live open_sailor = everyone(@harbor).first_where(it => it.entry.number == @open_number)

  <title>{@harbor.regatta.title}</title>
  <main class="harbor typed" class.has-sample={@harbor.has_sample}>
    <SampleWarning harbor={@harbor}/>
    <MySignUps harbor={@harbor} on.pick={@open_number = value}/>
    <div class="picture">
      <Sky harbor={@harbor} on.enter={@is_entering = true}/>
      if @harbor.crewed.is_empty() and @harbor.moored.is_empty() {
        <NoBoats harbor={@harbor}/>
      } else {
        <Sea harbor={@harbor} on.pick={@open_number = value}/>
      }
      if not @harbor.moored.is_empty() { <Jetty harbor={@harbor}/> }
      <StandbyJetty harbor={@harbor}/>
      <Beach harbor={@harbor} on.pick={@open_number = value}/>
    </div>
    <aside class="stack">
      if not @harbor.regatta.notice.is_blank() {
        <div class="card stack">
          <h2>"From the organizer"</h2>
          <p class="notice">{@harbor.regatta.notice}</p>
        </div>
      }
      <ClubRule harbor={@harbor}/>
    </aside>
  </main>
  if @is_entering {
    <NewEntryDialog harbor={@harbor} on.close={@is_entering = false}/>
  }
  if @open_sailor is some(sailor) {
    <EntryDialog
      sailor={sailor}
      is_organizer={@harbor.is_organizer}
      on.close={@open_number = none}
    />
  }
}

view Sky(harbor: Harbor, on.enter) {
  live boat_count = harbor.crewed.size + harbor.moored.size

  <header class="sky">
    <Headland/>
    <hgroup>
      <p>
        {harbor.regatta.club}
        if harbor.regatta.day is some(day) { " · {locale.date(day, :full)}" }
      </p>
      <h1>{harbor.regatta.title}</h1>
    </hgroup>
    <p class="headline" role="status">{wording.headline(harbor)}</p>
    <ul class="tally">
      <li><b>"{afloat(harbor).size}"</b> " afloat"</li>
      <li><b>"{harbor.beach.size}"</b> " on the beach"</li>
      <li><b>"{harbor.crewed.size} of {@boat_count}"</b> " boats crewed"</li>
    </ul>
    if harbor.may_sign_up {
      <div class="row">
        <button class="primary" on.click={on.enter()}>"Enter a dinghy"</button>
        if not harbor.moored.is_empty() and my_seat(harbor) is none {
          <a class="button" href="#jetty">"Crew a safety boat"</a>
        } else if may_stand_by(harbor) {
          <a class="button" href="#standbys">"Offer to crew"</a>
        }
      </div>
    }
  </header>
}

view NoBoats(harbor: Harbor) {
  <section class="sea">
    <div class="card stack no-boats">
      <h2>"There are no safety boats yet"</h2>
      if not harbor.is_organizer {
        <p>"The organizer hasn't added them. Dinghies can already line up on the beach."</p>
      } else {
        <p>"Add your club's boats, and members can start taking seats in them."</p>
        <div class="row">
          <a class="button" href="/setup">"Set up the regatta"</a>
          if harbor.beach.is_empty() {
            <button on.click={await Server.sample.load()}>"Load the sample club"</button>
          }
        </div>
      }
    </div>
  </section>
}
