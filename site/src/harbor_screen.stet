// The first screen, which shows the safety boats.
import ../../src/boats
import ./layout { Shell }

view HarborScreen() at "/" in Shell {
  live names = await Server.boats.list()

  <main class="flow">
    <h1>"Safety boats"</h1>
    <ul class="list">
      for name in @names { <li>{name}</li> }
    </ul>
  </main>
}
