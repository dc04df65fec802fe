// Starting a conversation, and who is in it.
import calls { Edit }
import codec
import server/backend { After, Tx, User }
import ./contacts { Emails }
import ./names { Names }
import ./own_view { is_own_name }
import ./state { State }

pub type Title = state.Title

// Its names are a Participant's.
pub data Member { key id: Text, name: Text, plain_name: Text, email: Text }

// For someone who is out of the conversation, this is as they left it.
pub data Details {
  key id: Text,
  title: Title,
  my_id: Text,
  host: Member,
  present: List<Member>,
  former: List<Member>,
  namesakes: List<Member>,  // all who are shown with their address, even if they've gone
  is_present: Bool,
  may_manage: Bool,
  may_rejoin: Bool,
  may_block: Bool,
  has_blocked_host: Bool,
}

export query details(user: User, db: State, id: Text) -> Details {
  claim succeeds == db.was_ever_in(id, user.id)
  claim if succeeds {
    result.title == db.title_known_to(id, user.id)
      and result.is_present == db.is_present(id, user.id)
  }

  // Someone who is in it sees who else is. Someone who is out sees no stranger.
  claim if succeeds and result.is_present {
    every other: Text {
      result.present.any(it => it.id == other) == db.is_present(id, other)
    }
  }

  claim if succeeds and not result.is_present {
    every other in result.present { db.shared_any_line(user.id, other.id) }
  }

  claim if succeeds and not db.is_in_charge(id, user.id) { result.former.is_empty() }
  claim if succeeds {
    every person in [result.host] + result.present + result.former + result.namesakes {
      is_own_name(db, id, user.id, person.id, person.name)
    }
  }

  claim if succeeds {
    every person in result.namesakes { db.met_in(id, user.id, person.id) }
  }

  viewer = db.viewer(user, id)
  conversation = db.conversation(viewer)
  known = Names.known_to(db, viewer)
  met = db.people_met(viewer).map(it => member(db, known, it))
  is_present = conversation.present.has(user.id)
  has_blocked_host = db.has_blocked_host(viewer)
  Details {
    id,
    title: conversation.title,
    my_id: user.id,
    host: member(db, known, conversation.host_id),
    present: conversation.present.map(it => member(db, known, it)),
    former: db.former_members(viewer).map(it => member(db, known, it)),
    namesakes: met.filter(it => it.name != it.plain_name),
    is_present,
    may_manage: conversation.is_managed_by(user.id),
    may_rejoin: not is_present and conversation.host_id == user.id,
    may_block: conversation.host_id != user.id and not has_blocked_host,
    has_blocked_host,
  }
}

fn member(db: State, known: Names, id: Str) -> Member {
  person = known.participant(db, id)
  Member {
    id,
    name: person.name,
    plain_name: person.plain_name,
    email: contacts.contact(db, id).email,
  }
}

// Returns the new conversation's id. One from `tx.new_id` would tell a latecomer when it began.
export mutation start(_: User, title: Title, emails: Emails) -> After<Start, Text> {
  After(Start { id: codec.hex(Random.bytes(16)), title, emails })
}

data Start { id: Text, title: Title, emails: Emails }

Start is backend.Change {
  fn save(self, _: User, edit db: State, edit tx: Tx) -> Text {
    guest_ids = contacts.find_all(db, tx, @emails)
    db.start(tx, @id, @title, guest_ids)
    @id
  }
}

export mutation rename(edit db: State, edit tx: Tx, id: Text, title: Edit<Title>) -> Title {
  db.rename(tx, id, title)
}

export mutation add_people(edit db: State, edit tx: Tx, id: Text, emails: Emails) {
  if emails.is_empty() { fail calls.invalid("Choose someone to add.") }
  person_ids = contacts.find_all(db, tx, emails)
  db.add_people(tx, id, person_ids)
}

// Going works even on a full server. Coming back doesn't, so this can't use up the reserve.
export mutation remove_person(edit db: State, edit tx: Tx, id: Text, person_id: Text) {
  claim if (old db).is_valid() {
    succeeds == ((old db).is_in_charge(id, old tx.user_id) and (old db).is_present(id, person_id))
  }

  claim if succeeds { not db.is_present(id, person_id) }

  db.remove_person(tx, id, person_id)
  tx.allow_when_full()
}

export mutation leave(edit db: State, edit tx: Tx, id: Text) {
  claim if (old db).is_valid() { succeeds == (old db).is_present(id, old tx.user_id) }
  claim if succeeds { not db.is_present(id, old tx.user_id) }

  db.leave(tx, id)
  tx.allow_when_full()
}

// For a host who has left, since nobody else could add them back.
export mutation rejoin(edit db: State, edit tx: Tx, id: Text) { db.rejoin(tx, id) }
