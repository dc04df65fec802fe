// Finding people to talk to. There's no directory, so the first time takes their email address.
import calls
import unicode
import server/backend { Tx, User }
import ./state { State }

pub data Contact { key id: Text, name: Text, email: Text }

pub fn contact(db: State, id: Str) -> Contact {
  profile = db.profiles.get(id) else panic("everyone who has joined has a profile")
  Contact { id, name: profile.name, email: profile.email }
}

export query me(user: User, db: State) -> Contact { contact(db, user.id) }

// The people whom the user has met in any conversation and hasn't blocked, by name.
export query mine(user: User, db: State) -> List<Contact> {
  // Only lines that the user saw count, and only their own blocks, so it shows nothing of others'.
  claim succeeds and every other: Text {
    result.any(it => it.id == other)
      == (other != user.id and not db.has_blocked(user.id, other) and any id: Text {
        db.was_ever_in(id, user.id) and db.was_ever_in(id, other) and db.met_in(id, user.id, other)
      })
  }

  blocked = Set.of(db.blocked_by(user))
  ids = db.people_met_anywhere(user).keys().filter(id => not blocked.has(id))
  contacts = ids.map(id => contact(db, id))
  prove every other: Text { contacts.any(it => it.id == other) == ids.has(other) }
  contacts.sorted_by(it => (unicode.lower(it.name), it.email))
}

// Other writers wait while these are looked up. There's room for repeats in a pasted list.
pub type Emails = List<Text>
  where it.size <= 100 and it.all(email => email.size <= 1_000),
    "Enter the addresses of up to 19 people."

// Returns the ids of the accounts that have these addresses, or fails at one that can't be added.
pub fn find_all(db: State, tx: Tx, emails: Emails) -> List<Text> {
  claim if succeeds {
    every id in result { not db.has_blocked(id, tx.user_id) }
  }

  emails.map(email => find(db, tx, email))
}

// Someone who has blocked the user is refused here, so that it looks just like having no account.
fn find(db: State, tx: Tx, email: Str) -> Text {
  if tx.members.by_name(unicode.trim(email)) is some(member)
      and not member.invited
      and not member.disabled
      and db.may_bring_in(tx, member.id) {
    return member.id
  }

  fail calls.invalid(
    "Nobody can be reached here at {email.first_bytes(100)}. Check the address, or ask them to join."
  )
}
