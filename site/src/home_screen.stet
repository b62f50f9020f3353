// The first screen, where a reader sees their own membership.
import router
import ../../src/account
import ../../src/memberships
import ./layout { Shell }
import ./membership { MembershipDetails }

view HomeScreen() at "/" in Shell {
  live is_blogger = await Server.account.is_blogger()
  live membership = await Server.memberships.mine()

  task send_blogger_on {
    run while @is_blogger

    router.replace("/readers")
  }

  if not @is_blogger {
    <title>"Your membership"</title>
    <h1>"Your membership"</h1>
    <MembershipDetails membership={@membership}/>
  }
}
