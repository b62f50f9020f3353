// One reader's timeline, as the blogger sees it.
import ../../src/memberships
import ./layout { Shell }
import ./membership { MembershipDetails }
import ../../src/people

view ReaderScreen(id: Text) at "/readers/{id}" in Shell {
  live membership = await Server.memberships.of_reader(id)
  live email = await Server.people.email_of(id)

  <title>{@membership.name}</title>
  <header>
    <hgroup><h1>{@membership.name}</h1><p>{@email}</p></hgroup>
  </header>
  <MembershipDetails membership={@membership}/>
}
