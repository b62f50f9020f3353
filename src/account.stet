// Joining, signing in, and a user's own account.
import calls { Edit }
import server/backend { Password, Session, User }
import server/members { Member }
import ../share/person { Stage, Status, status_at }
import ./access
import ./account_mail
import ./address_book
import ./state { database, State }

pub type UserName = state.UserName

pub fn name_of(db: State, user_id: Str) -> Text { db.names.get(user_id) else "" }

// Stet calls anyone who has no password `invited`, whether or not they've been sent an invitation.
pub fn has_password(member: Member) -> Bool { not member.invited }

pub fn stage_of(db: State, member: Member) -> Stage {
  if db.uninvited.has(member.id) { return :not_invited }
  if has_password(member) { :active } else { :invited }
}

pub fn status_of(db: State, member: Member) -> Status {
  status_at(stage_of(db, member), member.disabled)
}

fn own_name(db: State, user: User) -> UserName {
  db.names.get(user.id) else panic("every account is given a name")
}

export query my_name(user: User, db: State) -> UserName { own_name(db, user) }

export mutation rename(user: User, edit db: State, name: Edit<UserName>) -> UserName {
  new_name = name.over(own_name(db, user))
  db.names.put(user.id, new_name)
  new_name
}

export query is_blogger(user: User) -> Bool { access.is_blogger(user) }

// The page calls this twice: the first call mails a code, and the second brings it. Without that, a
// stranger could take someone's address, and be given their records by a blogger who goes by it.
// The function that's passed last runs in the transaction that adds the user. It can refuse them or
// save rows.
export mutation join(
  edit session: Session,
  name: UserName,
  email: Text,
  password: Password,
  code: Text?,
) by anyone {
  safe to repeat

  account_mail.check_can_send()
  address = address_book.as_saved(database.members(), email)
  backend.sign_up_with_code(edit session, address, password, code, database, (draft, user) => {
    draft.state.names.insert(user.id, name)
  }) catch calls.CallError(refusal) {
    // By now they've shown that the address is theirs. The usual refusal says to open their mail.
    if refusal.code == "invited"
        and address_book.find(database.members(), address) is some(member)
        and stage_of(database.state(), member) is :not_invited {
      fail calls.invalid("You already have an account. Ask the blogger to send your invitation.")
    }

    fail refusal
  }
}

export mutation sign_in(edit session: Session, email: Text, password: Password) by anyone {
  safe to repeat

  backend.sign_in(
    edit session,
    address_book.as_saved(database.members(), email),
    password,
    database,
  )
}

export mutation change_password(
  edit session: Session,
  user: User,
  old_password: Password,
  new_password: Password,
) {
  backend.change_password(edit session, user, old_password, new_password, database, (_, _) => {})
}
