// What a blogger does to other people's accounts. Bloggers can demote or disable each other. Nobody
// can change their own account, so a blogger is always left.
//
// Nothing here sets a password. People choose their own, by a link that's mailed to them.
// Correcting the address that it goes to is in addresses.stet.
import calls
import server/backend { After, Staff, Tx }
import server/members { Member }
import server/password_reset
import ../share/person { Person }
import ../share/roles
import ../share/roles { Role }
import ./account
import ./account { UserName }
import ./account_mail
import ./address_book
import ./state { database, State }

// If the role went to whoever joined first, a stranger could take over a new server. If no blogger
// can sign in, a new ADMIN_EMAIL adds another, who can then disable the old ones.
pub fn add_first_blogger() {
  members.add_admin_from_env_with(
    "ADMIN_EMAIL",
    "ADMIN_PASSWORD",
    database,
    Role.blogger.rank(),
    (draft, admin) => { draft.state.names.insert(admin.id, "The blogger") },
  )
}

export query list(staff: Staff) -> List<Person> {
  (accounts, db) = (database.members(), database.state())
  accounts.list().items.map(member => as_seen_by(staff, db, member))
}

fn as_seen_by(staff: Staff, db: State, member: Member) -> Person {
  Person(
    id: member.id,
    name: account.name_of(db, member.id),
    email: member.name,
    role: roles.with_rank(member.role),
    stage: account.stage_of(db, member),
    is_disabled: member.disabled,
    may_change: member.id != staff.id,
  )
}

export query email_of(_: Staff, id: Text) -> Text {
  database.members().get(id)?.name else fail calls.not_found("There's no such reader.")
}

// Adds a reader, and mails them a link. Until they've used it, inviting them again sends a new one.
// Checking the mail settings needs a port, which a transaction can't use. So this returns `After`,
// and Invitation's `save` is the transaction.
export mutation invite(_: Staff, name: UserName, email: Text) -> After<Invitation, ()> {
  account_mail.check_can_send()
  After(Invitation { name, email })
}

data Invitation { name: UserName, email: Text }

Invitation is backend.Change {
  fn save(self, staff: Staff, edit db: State, edit tx: Tx) {
    address = address_book.as_saved(tx.members, @email)
    address_book.check_is_address(address)
    member = password_reset.invite(edit tx, address, members.as_staff(staff), database)
    db.names.put(member.id, @name)
    db.uninvited.remove(member.id)
  }
}

// Invites readers whom an import has added: all of these, or else none.
export mutation send_invitations(_: Staff, ids: List<Text>) -> After<FirstInvitations, ()> {
  account_mail.check_can_send()
  After(FirstInvitations { ids })
}

data FirstInvitations { ids: List<Text> }

FirstInvitations is backend.Change {
  fn save(self, staff: Staff, edit db: State, edit tx: Tx) {
    for id in @ids {
      member = tx.members.get(id) else fail out_of_date()
      if account.status_of(db, member) is not :not_invited { fail out_of_date() }
      _ = password_reset.invite(edit tx, member.name, members.as_staff(staff), database)
      db.uninvited.remove(id)
    }
  }
}

fn out_of_date() -> calls.CallError {
  calls.invalid("Someone has been invited, disabled or removed meanwhile, so nothing was sent.")
}

// Mails a new link to someone who's "Invited", at their present address, and ends the earlier one.
export mutation invite_again(_: Staff, id: Text) -> After<RepeatInvitation, ()> {
  account_mail.check_can_send()
  After(RepeatInvitation { id })
}

data RepeatInvitation { id: Text }

RepeatInvitation is backend.Change {
  fn save(self, _: Staff, edit db: State, edit tx: Tx) {
    claim identical(db, old db)
    claim if succeeds { password_reset.queue_code.calls.size == 1 }

    // Someone who has a password would be sent a link that replaces it.
    claim before password_reset.queue_code(_, mailed, _) {
      mailed == @id
        and (old tx).members.get(@id) is some(was)
        and was.invited
        and not was.disabled
        and not (old db).uninvited.has(@id)
    }

    member = tx.members.get(@id) else fail not_sent("Their account has been removed")
    match account.status_of(db, member) {
      :invited => password_reset.queue_code(edit tx, @id, database)
      :not_invited => fail not_sent("They haven't had a first invitation")
      :active => fail not_sent("They've already accepted")
      :disabled => fail not_sent("Their account is disabled")
    }
  }
}

fn not_sent(reason: Str) -> calls.CallError { calls.invalid("{reason}, so nothing was sent.") }

// Removes someone who hasn't accepted, which ends their link and frees their address.
export mutation withdraw(staff: Staff, edit db: State, edit tx: Tx, id: Text) {
  if db.pieces.count_under(id) > 0 {
    fail calls.invalid(
      "They've been given time, which can only be removed on the day it's entered. Disable the account instead."
    )
  }

  remove_invitee(staff, edit db, edit tx, id)
}

// Fails if they have ever had a password.
pub fn remove_invitee(staff: Staff, edit db: State, edit tx: Tx, id: Str) {
  members.withdraw_invitation(edit tx, id, members.as_staff(staff), database)
  db.names.remove(id)
  db.uninvited.remove(id)
}

export mutation set_role(staff: Staff, edit _db: State, edit tx: Tx, id: Text, role: Role) {
  members.set_role(edit tx, id, role.rank(), members.as_staff(staff), database)
}

// For someone who has left. They're signed out and can't sign in, and their rows stay.
export mutation set_disabled(
  staff: Staff,
  edit _db: State,
  edit tx: Tx,
  id: Text,
  is_disabled: Bool,
) {
  if is_disabled {
    members.disable(edit tx, id, members.as_staff(staff), database)
  } else {
    members.enable(edit tx, id, members.as_staff(staff), database)
  }
}
