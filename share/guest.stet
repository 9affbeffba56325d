// Someone on a guest list. They needn't have an account, or even an email address.
import email { Email }
import ./plan { Name }

pub type GuestId = Int

pub type EmailOrBlank = Text
  where it.size <= 254 and (it.is_blank() or Email.read(it.trim()) is not none),
    "Enter an address such as nora@example.com."

pub data Contact { name: Name, email: EmailOrBlank = "" }
pub data Guest { key id: GuestId, contact: Contact }

pub fn names_of(guests: [Guest], ids: [GuestId]) -> List<Text> {
  guests.filter(it => ids.has(it.id)).map(it => Text(it.contact.name))
}

// The form in which addresses are compared. Only ASCII letters are folded, so that two addresses
// that could have separate accounts are never taken for one.
pub fn email_key(address: Str) -> Text { address.trim().lower_ascii() }

pub fn Guest.address(self) -> Text? {
  if @contact.email.is_blank() { none } else { email_key(@contact.email) }
}

pub fn Guest.has_email(self, address: Str) -> Bool {
  // Two addresses only match if they differ in nothing but case and the spaces around them.
  claim if result { @contact.email.trim().equals_no_case_ascii(address.trim()) }

  // Any two that differ only in those ways do match.
  claim if not @contact.email.is_blank()
      and @contact.email.trim().lower_ascii() == address.trim().lower_ascii() {
    result
  }

  // Nobody is taken for a guest who has no address.
  claim if @contact.email.is_blank() { not result }

  not @contact.email.is_blank() and email_key(@contact.email) == email_key(address)
}
