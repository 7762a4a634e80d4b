// The first screen, which shows the safety boats.
import ../../src/harbor
import ./layout { Shell }

view HarborScreen() at "/" in Shell {
  live harbor = await Server.harbor.get()

  <main class="flow">
    <h1>"Safety boats"</h1>
    <ul class="list">
      for boat in @harbor.moored { <li>{boat.name}</li> }
    </ul>
  </main>
}
