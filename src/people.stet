// What a blogger does to other people's accounts. Bloggers can demote or disable each other. Nobody
// can change their own account, so a blogger is always left.
//
// Nothing here sets a password. People choose their own, by a link that's mailed to them.
// Correcting the address that it goes to is in addresses.stet.
import calls
import fields
import server/backend { After, Staff, Tx }
import server/members
import server/password_reset
import ./account
import ./account { UserName }
import ./account_mail
import ./address_book
import ./roles
import ./roles { Role }
import ./state { database, State }

// If the role went to whoever joined first, a stranger could take over a new server. If no blogger
// can sign in, a new ADMIN_EMAIL adds another, who can then disable the old ones.
pub fn add_first_blogger() {
  members.add_admin_from_env_with(
    "ADMIN_EMAIL",
    "ADMIN_PASSWORD",
    database,
    Role.blogger.rank(),
    (draft, admin) => { draft.state.names.insert(admin.id, "The blogger") },
  )
}

pub data Person {
  key id: Text,
  name: Text,
  email: Text,
  role: Role,
  is_invited: Bool,
  is_uninvited: Bool,  // An import added them, and they haven't been sent an invitation.
  is_disabled: Bool,
  may_change: Bool,
}

pub Person is fields.Fields

export query list(staff: Staff) -> List<Person> {
  (accounts, db) = (database.members(), database.state())
  accounts.list().items.map(member => Person {
    id: member.id,
    name: account.name_of(db, member.id),
    email: member.name,
    role: roles.with_rank(member.role),
    is_invited: member.invited and not db.uninvited.has(member.id),
    is_uninvited: db.uninvited.has(member.id),
    is_disabled: member.disabled,
    may_change: member.id != staff.id,
  })
}

export query email_of(_: Staff, id: Text) -> Text {
  database.members().get(id)?.name else fail calls.not_found("There's no such reader.")
}

// Adds a reader, and mails them a link. Until they've used it, inviting them again sends a new one.
// Checking the mail settings needs a port, which a transaction can't use. So this returns `After`,
// and Invitation's `save` is the transaction.
export mutation invite(_: Staff, name: UserName, email: Text) -> After<Invitation, ()> {
  account_mail.check_can_send()
  After(Invitation { name, email })
}

data Invitation { name: UserName, email: Text }

Invitation is backend.Change {
  fn save(self, staff: Staff, edit db: State, edit tx: Tx) {
    address = address_book.as_saved(tx.members, @email)
    address_book.check_is_address(address)
    member = password_reset.invite(edit tx, address, members.as_staff(staff), database)
    db.names.put(member.id, @name)
    db.uninvited.remove(member.id)
  }
}

// Invites readers whom an import has added: all of these, or else none.
export mutation send_invitations(_: Staff, ids: List<Text>) -> After<FirstInvitations, ()> {
  account_mail.check_can_send()
  After(FirstInvitations { ids })
}

data FirstInvitations { ids: List<Text> }

FirstInvitations is backend.Change {
  fn save(self, staff: Staff, edit db: State, edit tx: Tx) {
    for id in @ids {
      member = tx.members.get(id) else fail out_of_date()
      if member.disabled or not db.uninvited.has(id) { fail out_of_date() }
      _ = password_reset.invite(edit tx, member.name, members.as_staff(staff), database)
      db.uninvited.remove(id)
    }
  }
}

fn out_of_date() -> calls.CallError {
  calls.invalid("Someone has been invited, disabled or removed meanwhile, so nothing was sent.")
}

// Mails a new link to someone who's "Invited", at their present address, and ends the earlier one.
export mutation invite_again(_: Staff, id: Text) -> After<RepeatInvitation, ()> {
  account_mail.check_can_send()
  After(RepeatInvitation { id })
}

data RepeatInvitation { id: Text }

RepeatInvitation is backend.Change {
  fn save(self, _: Staff, edit db: State, edit tx: Tx) {
    claim identical(db, old db)
    claim if succeeds { password_reset.queue_code.calls.size == 1 }

    // Someone who has a password would be sent a link that replaces it.
    claim before password_reset.queue_code(_, mailed, _) {
      mailed == @id
        and (old tx).members.get(@id) is some(was)
        and was.invited
        and not was.disabled
        and not (old db).uninvited.has(@id)
    }

    member = tx.members.get(@id) else fail not_sent("Their account has been removed")
    if member.disabled { fail not_sent("Their account is disabled") }
    if not member.invited { fail not_sent("They've already accepted") }
    if db.uninvited.has(@id) { fail not_sent("They haven't had a first invitation") }
    password_reset.queue_code(edit tx, @id, database)
  }
}

fn not_sent(reason: Str) -> calls.CallError { calls.invalid("{reason}, so nothing was sent.") }

// Removes someone who hasn't accepted, which ends their link and frees their address.
export mutation withdraw(staff: Staff, edit db: State, edit tx: Tx, id: Text) {
  if db.pieces.count_under(id) > 0 {
    fail calls.invalid(
      "They've been given time, which can only be removed on the day it's entered. Disable the account instead."
    )
  }

  remove_invitee(staff, edit db, edit tx, id)
}

// Fails if they have ever had a password.
pub fn remove_invitee(staff: Staff, edit db: State, edit tx: Tx, id: Str) {
  members.withdraw_invitation(edit tx, id, members.as_staff(staff), database)
  db.names.remove(id)
  db.uninvited.remove(id)
}

export mutation set_role(staff: Staff, edit _db: State, edit tx: Tx, id: Text, role: Role) {
  members.set_role(edit tx, id, role.rank(), members.as_staff(staff), database)
}

// For someone who has left. They're signed out and can't sign in, and their rows stay.
export mutation set_disabled(
  staff: Staff,
  edit _db: State,
  edit tx: Tx,
  id: Text,
  is_disabled: Bool,
) {
  if is_disabled {
    members.disable(edit tx, id, members.as_staff(staff), database)
  } else {
    members.enable(edit tx, id, members.as_staff(staff), database)
  }
}
