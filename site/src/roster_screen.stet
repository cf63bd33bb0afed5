// The first screen, which has every opening from today on.
import ../../src/roster
import ./layout { Shell }
import ./ledger { Ledger }

view RosterScreen() at "/" in Shell {
  live trips = await Server.roster.upcoming()

  <title>"Roster"</title>
  <header>
    <h1>"Roster"</h1>
  </header>
  <Ledger trips={@trips} empty="No openings are coming up."/>
}
