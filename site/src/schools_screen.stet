// Every school.
import ../../src/schools
import ./layout { Layout }

view SchoolsScreen() at "/" in Layout {
  live overview = await Server.schools.overview()

  <h1>"Schools"</h1>
  <button on.click={Server.sign_out("/")}>"Sign out"</button>
  <ul class="list">
    for school in @overview.schools { <li>{school.details.name}</li> }
  </ul>
}
