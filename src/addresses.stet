// Correcting a reader's mistyped address. Whoever reads the new address's mail gets the account, so
// this is the only code that changes one.
import calls { Seen }
import unicode
import server/backend { After, Staff, Tx }
import server/members
import server/password_reset
import ../share/roles
import ../share/roles { Role }
import ./account
import ./account_mail
import ./address_book
import ./state { database, State }

// What the blogger was shown: the present address, and whether correcting it sends a mail.
pub data Addressee { id: Text, email: Text, is_mailed: Bool }

// A transaction can't read the mail settings. So this trusts `is_mailed`, and `save` then checks
// it.
export mutation correct(_: Staff, seen: Seen<Addressee>, email: Text) -> After<Correction, ()> {
  if seen.value.is_mailed { account_mail.check_can_send() }
  After(Correction { seen, email: unicode.trim(email) })
}

data Correction { seen: Seen<Addressee>, email: Text }

Correction is backend.Change {
  fn save(self, staff: Staff, edit db: State, edit tx: Tx) {
    // No piece, reference, break or name changes, and whoever wasn't invited yet still isn't.
    claim identical(db, old db)

    spec shown = @seen.value
    claim if succeeds {
      (old tx).members.get(shown.id) is some(was)
        and was.name == shown.email
        and was.role < Role.blogger.rank()
        and not was.disabled
        and shown.is_mailed == not db.uninvited.has(shown.id)
    }

    // No account has the new address. `find` covers its other spelling, but the code calls that
    // too, so a slip there would change both. `by_name` is Stet's own lookup, and holds even then.
    claim if succeeds {
      (old tx).members.by_name(@email) is none
        and address_book.find((old tx).members, @email) is none
    }

    // Each of these is for the chosen reader, and no other account.
    claim before members.set_name(_, changed, name, _, _) { changed == shown.id and name == @email }
    claim before members.confirm_address(_, changed, _, _, _) { changed == shown.id }
    claim before members.set_password(_, changed, _, _, _) { changed == shown.id }
    claim before password_reset.queue_code(_, mailed, _) {
      mailed == shown.id and shown.is_mailed and members.set_name returned _
    }

    claim if succeeds {
      members.set_name returned _
        and password_reset.queue_code.calls.size == if shown.is_mailed { 1 } else { 0 }
    }

    // Whoever chose a password at the old address doesn't keep it.
    claim if succeeds and (old tx).members.get(shown.id)?.invited == false {
      members.set_password returned _
    }

    id = @seen.value.id
    member = tx.members.get(id) else fail calls.not_found("There's no such reader.")
    if roles.with_rank(member.role) is :blogger {
      fail calls.invalid("A blogger's address can't be corrected.")
    }

    status = account.status_of(db, member)
    if status is :disabled {
      fail calls.invalid("A disabled account's address can't be corrected.")
    }

    is_mailed = status is not :not_invited
    change: Text = if member.name == @seen.value.email {
      "They've been invited meanwhile"
    } else {
      "Their address has been changed to {member.name} meanwhile"
    }

    @seen.check_unchanged(
      Addressee { id, email: member.name, is_mailed },
      message: "{change}, so nothing was saved. Close this and look again.",
    )

    address_book.check_is_address(@email)
    if address_book.find(tx.members, @email) is some(holder) {
      fail calls.invalid(
        "That's already {account.name_of(db, holder.id)}'s address.",
        field: "email",
      )
    }

    // This ends any link to the old address, whether it has been sent or is waiting to be.
    permission = members.as_staff(staff)
    members.set_name(edit tx, id, @email, permission, database)

    // An import only finds a reader by a confirmed address.
    members.confirm_address(edit tx, id, @email, permission, database)

    // A stranger at the old address may have chosen the password. Clearing it also signs them out.
    // Someone who has none is left alone, since their account couldn't be removed afterwards.
    if account.has_password(member) {
      members.set_password(edit tx, id, members.no_password(), permission, database)
    }

    if is_mailed { password_reset.queue_code(edit tx, id, database) }
  }
}
