// The first screen, which shows the safety boats.
import ../../src/boats
import ./layout { Layout }

view HarborScreen() at "/" in Layout {
  live names = await Server.boats.list()

  <header>
    <h1>"Safety boats"</h1>
    <button on.click={Server.sign_out("/")}>"Sign out"</button>
  </header>
  <ul class="list">
    for name in @names { <li>{name}</li> }
  </ul>
}
