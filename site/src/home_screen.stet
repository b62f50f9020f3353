// The first screen, where a reader sees their own membership.
import ./layout { Shell }
import ./membership { MembershipDetails }
import ../../src/memberships

view HomeScreen() at "/" in Shell {
  live membership = await Server.memberships.mine()

  <title>"Your membership"</title>
  <h1>"Your membership"</h1>
  <MembershipDetails membership={@membership}/>
}
