import calls { Seen }
import server/access_test { Customer }
import server/scenarios { TestClient, anonymous }
import server/two_worlds
import ../share/piece { Grant }
import ./addresses { Addressee }
import ./helpers/accounts { correcting, id_of, invited, joined, signed_in }
import ./helpers/sales { confirming, file_with, import_file, march_file, proposal_for }
import ./helpers/timelines { canceling, date, give, grant_of, removing, selling }
import ./import_plan { Plan }
import ./imports
import ./main { play }
import ./memberships
import ./people
import ./pieces { Removal }

// This fails if a user can see or change what's another's, or use what's only for staff. It finds
// each export by itself, and what's meant for everyone is listed here.
test "each route keeps users apart" with scenarios {
  set_time_limit(5m)
  access_test.run(play, set_up_users, [
    :shared("/_calls/account/join"),
    :shared("/_calls/blog/name"),
    :shared("/_calls/reset/*"),
  ])
}

// The test above lets a `:shared` route send anything. This one plays a scene twice, changing only
// a secret, and fails if any route then sends an outsider something different.
test "only the blogger can tell what a reader's email address is" with scenarios {
  set_time_limit(5m)
  two_worlds.run(play, worlds => {
    (admin, (bo, _)) = (signed_in("admin"), invited("bo"))
    _ = worlds.secretly_either(
      owner: admin,
      outsiders: [bo, anonymous()],
      () => admin.post_call(Server.people.invite("Ann", "ann@example.com")),
      () => admin.post_call(Server.people.invite("Ann", "amy@example.com")),
    )
    try_guessing(bo, "ann@example.com", grant_of(:basic, 30, "2027-03-01"))
  })
}

test "a reader can't tell what another has been given" with scenarios {
  set_time_limit(5m)
  two_worlds.run(play, worlds => {
    (admin, (_, ann_id), (bo, bo_id)) = (signed_in("admin"), invited("ann"), invited("bo"))
    secret = grant_of(:premium, 365, "2027-02-01", note: "Secret")
    year = Server.pieces.grant([ann_id], secret)
    _ = worlds.secretly(owner: admin, outsiders: [bo, anonymous()], () => admin.post_call(year))
    give(bo_id, :basic, 30, "2027-03-01")
    expect bo.send(Server.memberships.of_reader(ann_id)) fails e and e.kind is :not_found
    try_guessing(bo, ann_id, secret)
  })
}

test "a reader can't tell that another's piece has been canceled" with scenarios {
  set_time_limit(5m)
  two_worlds.run(play, worlds => {
    (admin, (_, ann_id), (bo, bo_id)) = (signed_in("admin"), invited("ann"), invited("bo"))
    admin.send(Server.pieces.grant([ann_id, bo_id], grant_of(:premium, 30, "2027-03-01")))
    cancellation = canceling(ann_id, 0, 30)
    _ = worlds.secretly(
      owner: admin,
      outsiders: [bo, anonymous()],
      () => admin.post_call(cancellation),
    )
    try_guessing(bo, ann_id, grant_of(:premium, 30, "2027-03-01"))
  })
}

test "a reader can't tell what their own piece's reference is, or whether it was imported"
    with scenarios {
  set_time_limit(5m)
  two_worlds.run(play, worlds => {
    (admin, (ann, ann_id)) = (signed_in("admin"), invited("ann"))
    importing = confirming(file_with(["ann@example.com,,basic,365,2027-01-01,ORD-1001"]))
    _ = worlds.secretly_either(
      owner: admin,
      outsiders: [ann, anonymous()],
      () => admin.post_call(importing),
      () => admin.post_call(selling(ann_id, "ORD-2002")),
    )
    try_guessing(ann, ann_id, grant_of(:basic, 365, "2027-01-01"))
  })
}

// two_worlds can't make up a whole piece, a plan or an invitee, so a reader and a visitor guess.
fn try_guessing(reader: TestClient, reader_id: Str, guess: Grant) {
  piece = guess.piece(date("2027-03-01").day_number())
  removal = Server.pieces.remove(Seen.of(Removal { reader_id, piece_id: 0, piece }))
  plan = Plan { today: piece.starts, newcomers: [], sales: [] }
  confirmation = Server.imports.confirm(march_file, Seen.of(plan))
  addressee = Addressee { id: reader_id, email: "ann@example.com", is_mailed: true }
  correction = Server.addresses.correct(Seen.of(addressee), "amy@example.com")
  (first, second) =
    (Server.people.send_invitations([reader_id]), Server.people.invite_again(reader_id))
  for call in [removal, confirmation, correction, first, second] {
    expect reader.post_call(call).status() == 403 and anonymous().post_call(call).status() == 401
  }
}

const needs_an_account = """
  /readers.csv /_calls/* except /_calls/account/join /_calls/account/sign_in /_calls/reset/*
  /_calls/session /_calls/sign_out /_calls/blog/name
  """

// This is called for each of two users, on one server. If the test can't make an export work, it
// prints a line to add here, and a release waits for that.
fn set_up_users(name: Str) -> Customer {
  (user, signed_out, admin) = (joined(name), joined("old-{name}"), signed_in("admin"))
  expect signed_out.post("/_calls/sign_out", "").status() == 204
  (leaver, leaver_id) = invited("left-{name}", :blogger)
  admin.send(Server.people.set_disabled(leaver_id, true))
  admin.send(Server.people.invite("Newcomer", "new-{name}@example.com"))
  id = id_of(name)
  give(id, :basic, 30, "2027-03-01", note: "A plan for {name}")
  give(id, :premium, 7, "2027-03-01")
  admin.send(canceling(id, 1, 7))
  give(id, :basic, 5, "2027-03-01")
  admin.send(selling(id, "Order for {name}"))
  import_file(file_with(["bought-{name}@example.com,,basic,30,2027-03-01,Sale to {name}"]))

  // These only work once, so they're sent last.
  removal = removing(id, 2)
  correction = correcting(id_of("bought-{name}"), "buyer-{name}@example.com")
  from_excel = file_with(["{name}@example.com,,basic,30,2027-03-01,Vente à {name}"])
  plan = Seen.of(proposal_for(from_excel).plan)
  admin.send(Server.imports.confirm(from_excel, plan, encoding: :windows_1252))
  admin.send(removal)
  admin.send(correction)
  Customer {
    people: [user],
    staff: [copy admin],  // They may see every user's data.
    staff_only: [
      "/_calls/people/*", "/_calls/pieces/*", "/_calls/roster/*", "/readers.csv",
      "/_calls/breaks/*", "/_calls/blog/settings", "/_calls/blog/zones", "/_calls/blog/change",
      "/_calls/references/*", "/_calls/import_preview/*", "/_calls/imports/*",
      "/_calls/addresses/*",
    ],
    refused: [(signed_out, "/_calls/account/my_name"), (leaver, needs_an_account)],
  }
}
