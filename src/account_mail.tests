// Where a mail's link leads on a site that's online. test/try_it.py opens the links that are
// printed.
import server/scenarios { anonymous, checkpoint, last_as_reply, wait }
import ./addresses
import ./helpers/accounts { correcting, id_of, joined, signed_in }
import ./helpers/sales { file_with, import_file }
import ./main { play }
import ./people
import ./reset

with scenarios

test "every link leads to SITE_URL, whatever address its request came to" {
  play(() => {
    _ = joined("ann")
    import_file(file_with(["bo@example.com,Bo,Premium,30,2027-03-01,R1"]))
    host = each("127.0.0.1:8090", "localhost:8081", "192.168.1.20")
    blogger = signed_in("admin").with_header("host", host)
    since = checkpoint()

    // A mail that's still waiting can be replaced by the next, so each is given time to go.
    for call in [
      Server.people.invite("Cy", "cy@example.com"),
      Server.people.send_invitations([id_of("bo")]),
      Server.people.invite_again(id_of("bo")),
      correcting(id_of("ann"), "anne@example.com"),
      Server.reset.send_link("admin@example.com"),
    ] {
      blogger.send(call)
      wait(1m)
    }

    links = since.outgoing_calls("MAIL").map(sent => Text(last_as_reply([sent]).body.cut('#').0))
    expect links == List.filled(5, Text("https://app.example/reset"))
  })
}
