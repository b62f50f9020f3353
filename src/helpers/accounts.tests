// Gets a scene its people, and reads their accounts and their mail. Someone who's named "ann" has
// the address ann@example.com, and everyone's password is "a-password".
import calls { ExportCall, Seen }
import server/scenarios {
  Checkpoint, Reply, StoredRow, TestClient, anonymous, as_user, becomes_true, checkpoint,
  last_as_reply, stored_rows, wait,
}
import ../../share/person { Person }
import ../../share/roles { Role }
import ../account
import ../addresses { Addressee }
import ../people
import ../reset

// ## People

// The settings in `play` add the blogger, who is `signed_in("admin")`.
pub fn signed_in(name: Str) -> TestClient {
  signing_in = Server.account.sign_in("{name}@example.com", "a-password")
  as_user(name).with_login(anonymous().post_call(signing_in))
}

// `Server.FILE.NAME(…)` makes the call that the page would. A client's `send` sends it and returns
// the result, or fails as it would on the page. `post_call` returns the whole reply.
pub fn joined(name: Str) -> TestClient {
  since = checkpoint()
  _ = post_join(name, none)
  as_user(name).with_login(post_join(name, mailed_code(name, since)))
}

pub fn post_join(name: Str, code: Text?) -> Reply {
  anonymous().post_call(Server.account.join(name, "{name}@example.com", "a-password", code))
}

// Returns someone whom the blogger has invited, and their account's id.
pub fn invited(name: Str, role: Role = :reader) -> (TestClient, Text) {
  (blogger, since) = (signed_in("admin"), checkpoint())
  blogger.send(Server.people.invite(name, "{name}@example.com"))
  choose_password(mailed_code(name, since))
  id = id_among(blogger.send(Server.people.list()), name)
  if role is :blogger { blogger.send(Server.people.set_role(id, role)) }
  (signed_in(name), id)
}

// Follows a mailed link, and fails if it no longer works.
pub fn choose_password(code: Str) { anonymous().send(choosing_password(code)) }

pub fn choosing_password(code: Str) -> ExportCall<()> {
  Server.reset.set_password(code, "a-password")
}

// ## Accounts

pub fn everyone() -> List<Person> { signed_in("admin").send(Server.people.list()) }

pub fn person(id: Str) -> Person {
  copy (everyone().first_where(it => it.id == id) else panic("not listed"))
}

pub fn id_of(name: Str) -> Text { id_among(everyone(), name) }

fn id_among(listed: [Person], name: Str) -> Text {
  copy (listed.first_where(it => it.email == "{name}@example.com") else panic("not listed")).id
}

pub fn send_invitation(id: Str) {
  signed_in("admin").send(Server.people.send_invitations([id]))
}

// The call that this reader's dialog would make if it were opened now.
pub fn correcting(id: Str, email: Str) -> ExportCall<()> {
  shown = person(id)
  seen = Seen.of(Addressee { id, email: shown.email, is_mailed: shown.stage() is not :not_invited })
  Server.addresses.correct(seen, email)
}

pub fn correct_to(id: Str, email: Str) { signed_in("admin").send(correcting(id, email)) }

// Returns the reason, and makes sure that no account has changed and that nobody is mailed.
pub fn refusal_of(call: ExportCall<()>) -> Text {
  wait(1m)
  (before, since) = (everyone(), checkpoint())
  signed_in("admin").send(call) catch refusal {
    wait(1m)
    expect everyone() == before and since.outgoing_calls("MAIL").is_empty()
    return refusal.message
  }

  panic("it was accepted")
}

// The rows of each of the State's tables. Stet keeps the accounts apart from these.
pub fn saved_tables() -> List<List<StoredRow>> {
  tables = ["names", "pieces", "breaks", "removed_ids", "references", "imports", "uninvited"]
  tables.map(table_name => stored_rows(table_name))
}

// ## Mail

// How many mails each of these people has been sent.
pub fn mails(since: Checkpoint, names: [Str]) -> List<Int> {
  wait(1m)
  names.map(name => Int(since.outgoing_calls("MAIL {name}@example.com").size))
}

// Returns the code in the newest mail to them, which starts with that or with a link that ends in
// it.
pub fn mailed_code(name: Str, since: Checkpoint) -> Text {
  code_mailed_to("{name.lower_ascii()}@example.com", since)
}

// If `email` is empty, this takes the newest mail to anyone.
pub fn code_mailed_to(email: Str, since: Checkpoint) -> Text {
  to_them: Text = "MAIL {email}"
  expect becomes_true(20s, () => not since.outgoing_calls(to_them).is_empty())
  line = copy last_as_reply(since.outgoing_calls(to_them)).body.lines()[0]
  Text(line.cut('#').1 else line)
}
