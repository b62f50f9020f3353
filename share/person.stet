// An account, as the blogger sees it on Accounts.
import fields
import json { Json }
import ./roles { Role }

// How far someone has got towards signing in. Disabling their account doesn't change this.
pub type Stage =
  | not_invited  // An import added them, and they haven't been sent an invitation.
  | invited      // They've been sent one, and have no password yet.
  | active

pub table Status | label: Str {
  not_invited    | "Not invited yet"
  invited        | "Invited"
  active         | "Active"
  disabled       | "Disabled"
}

pub table status_at(stage: Stage, is_disabled: Bool) -> Status {
  _            | true  => :disabled
  :not_invited | false => :not_invited
  :invited     | false => :invited
  :active      | false => :active
}

pub type Person {
  pub key id: Text,
  pub name: Text,
  pub email: Text,
  pub role: Role,

  // These are how a reply spells the stage and the status. Tabs from before a deploy read them too.
  is_invited: Bool,
  is_uninvited: Bool,
  is_disabled: Bool,

  pub may_change: Bool,
}

pub Person is Json, fields.Fields

pub fn Person.new(
  id: Str,
  name: Str,
  email: Str,
  role: Role,
  stage: Stage,
  is_disabled: Bool,
  may_change: Bool,
) -> Person {
  claim result.stage() == stage and result.status() == status_at(stage, is_disabled)

  (is_invited, is_uninvited) = (stage is :invited, stage is :not_invited)
  Person { id, name, email, role, is_invited, is_uninvited, is_disabled, may_change }
}

pub fn Person.stage(self) -> Stage {
  if @is_uninvited { :not_invited } else if @is_invited { :invited } else { :active }
}

pub fn Person.status(self) -> Status { status_at(@stage(), @is_disabled) }
