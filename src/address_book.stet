// What counts as an address, and which account has one. Stet's accounts take bo@müller.de and
// bo@xn--mller-kva.de for two addresses, but they're one mailbox, and an account may be saved under
// either.
import calls
import smtp
import unicode
import server/account { is_email }
import server/members { Member, Members }
import ./punycode

pub const advice = "Enter an address such as ann@example.com."

// An address has to do for an account, and for its invitation.
pub fn is_address(text: Str) -> Bool {
  is_email(text) and smtp.Address.parse_international(text) is not none
}

// Refuses a form whose email field isn't an address.
pub fn check_is_address(text: Str) {
  if not is_address(text) { fail calls.invalid(advice, field: "email") }
}

// This is the same for every spelling of an address. Like accounts, it ignores capitals.
pub fn key(email: Str) -> Text {
  (local_part, domain) = email.cut('@')
  accented = punycode.decode(unicode.lower(domain else ""))
  unicode.fold_simple(unicode.nfc("{local_part}@{accented}"))
}

// If both spellings have accounts, from an earlier release, each finds its own.
pub fn find_each(accounts: Members, emails: [Text]) -> List<Member?> {
  claim result.size == emails.size

  holders = holders_like(accounts, emails)
  emails.map(email => accounts.by_name(email) else copy holders.get(key(email))?.first())
}

pub fn find(accounts: Members, email: Str) -> Member? { copy find_each(accounts, [email])[0] }

// What to pass to one of Stet's functions that looks up an address that someone has typed.
pub fn as_saved(accounts: Members, typed: Str) -> Text {
  email = unicode.trim(typed)
  find(accounts, email)?.name else email
}

// Whether each of these accounts is the only one that has its address.
pub fn are_unshared(accounts: Members, ids: [Text]) -> Bool {
  emails = ids.filter_map(id => accounts.get(id)?.name)
  holders = holders_like(accounts, emails)
  emails.all(email => (holders.get(key(email))?.size else 0) <= 1)
}

// By key, the accounts that could have one of these addresses under another spelling. Finding them
// reads every account, so it's skipped for ordinary addresses.
fn holders_like(accounts: Members, emails: [Text]) -> Map<Text, List<Member>> {
  var holders = Map<Text, List<Member>>()
  if not emails.any(email => has_two_spellings(email)) { return holders }
  for member in accounts.list().items {
    if has_two_spellings(member.name) { holders.get_or_insert(key(member.name), []).push(member) }
  }

  holders
}

fn has_two_spellings(email: Str) -> Bool {
  domain = email.cut('@').1 else return false
  domain.bytes.any(byte => byte >= 0x80) or domain.lower_ascii().contains("xn--")
}
