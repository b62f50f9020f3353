// These call the server directly, as anyone could.
import server/scenarios
import ./helpers/accounts { id_of, invited, signed_in }
import ./main { play }
import ./people

test "a reader can't invite anyone, take a role or disable anyone" with scenarios {
  play(() => {
    ((ann, ann_id), (_, bo_id)) = (invited("ann"), invited("bo"))
    expect ann.send(Server.people.invite("cy", "cy@example.com")) fails e and e.kind is :forbidden
    expect ann.send(Server.people.set_role(ann_id, :blogger)) fails e and e.kind is :forbidden
    expect ann.send(Server.people.set_disabled(bo_id, true)) fails e and e.kind is :forbidden
  })
}

test "a blogger can disable another, even the first, but not themselves" with scenarios {
  play(() => {
    ((ann, ann_id), first) = (invited("ann", :blogger), signed_in("admin"))
    ann.send(Server.people.set_disabled(id_of("admin"), true))
    expect first.send(Server.people.list()) fails e and e.kind is :signed_out
    expect ann.send(Server.people.set_disabled(ann_id, true)) fails e and e.kind is :forbidden
  })
}
