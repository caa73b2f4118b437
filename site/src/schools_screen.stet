// Every school.
import ../../src/schools
import ./layout { Layout }

view SchoolsScreen() at "/" in Layout {
  live names = await Server.schools.names()

  <h1>"Schools"</h1>
  <button on.click={Server.sign_out("/")}>"Sign out"</button>
  <ul class="list">
    for i, name in @names key i { <li>{name}</li> }
  </ul>
}
