// The first screen, which shows the whole regatta.
import locale
import ../../src/harbor { Harbor }
import ../../src/sample
import ./drawings { Headland }
import ./layout { Shell }
import ./roster { afloat }
import ./scene { Beach, Jetty, Sea }
import ./wording

view HarborScreen() at "/" in Shell {
  live harbor = await Server.harbor.get()

  <title>{@harbor.regatta.title}</title>
  <main class="harbor">
    <Sky harbor={@harbor}/>
    <div class="water">
      if @harbor.crewed.is_empty() and @harbor.moored.is_empty() {
        <NoBoats harbor={@harbor}/>
      } else {
        <Sea harbor={@harbor}/>
      }
      if not @harbor.moored.is_empty() { <Jetty harbor={@harbor}/> }
      <Beach harbor={@harbor}/>
    </div>
  </main>
}

view Sky(harbor: Harbor) {
  live boat_count = harbor.crewed.size + harbor.moored.size

  <header class="sky">
    <Headland/>
    <hgroup>
      <p>
        {harbor.regatta.club}
        if harbor.regatta.day is some(day) { " · {locale.date(day, :full)}" }
      </p>
      <h1>{harbor.regatta.title}</h1>
    </hgroup>
    <p class="headline" role="status">{wording.headline(harbor)}</p>
    <ul class="tally">
      <li><b>"{afloat(harbor).size}"</b> " afloat"</li>
      <li><b>"{harbor.beach.size}"</b> " on the beach"</li>
      <li><b>"{harbor.crewed.size} of {@boat_count}"</b> " boats crewed"</li>
    </ul>
  </header>
}

view NoBoats(harbor: Harbor) {
  <section class="sea">
    <div class="card stack no-boats">
      <h2>"There are no safety boats yet"</h2>
      if not harbor.is_organizer {
        <p>"The organizer hasn't added them. Dinghies can already line up on the beach."</p>
      } else if harbor.beach.is_empty() {
        <p>"Add your club's boats, or try the roster with a sample club first."</p>
        <div class="row">
          <button on.click={await Server.sample.load()}>"Load the sample club"</button>
        </div>
      }
    </div>
  </section>
}
