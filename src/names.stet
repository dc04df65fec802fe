// What people are called in a conversation, so that its reader can tell them apart.
import unicode
import ./account
import ./contacts
import ./own_view { could_be_mistaken, is_own_name }
import ./state { State, Viewer }

// `name` is what to show, and has their address if it needs one. `plain_name` never has, so it's
// only for an avatar, or to go beside the address.
pub data Participant { key id: Text, name: Text, plain_name: Text, is_me: Bool }

// Someone who goes by a name, which is kept without its capitals or the spaces at its ends.
data Bearer { id: Text, name_key: Text }

// All the names that a viewer knows in their conversation. A query finds them once.
pub type Names { reader_id: Text, bearers: List<Bearer> }

pub spec fn Names.is_for(self, db: State, viewer: Viewer) -> Bool {
  @reader_id == viewer.user_id and every id: Text {
    if id != viewer.user_id {
      @has_namesake(id, own_view.name_key_of(db, id))
        == could_be_mistaken(db, viewer.conversation_id, viewer.user_id, id)
    }
  }
}

pub fn Names.known_to(db: State, viewer: Viewer) -> Names {
  claim result.is_for(db, viewer)

  // The reader goes by "you" as well as by their own name.
  own: List<Bearer> = [Bearer { id: viewer.user_id, name_key: "you" }, bearer(db, viewer.user_id)]
  Names {
    reader_id: viewer.user_id,
    bearers: own + db.people_met(viewer).map(id => bearer(db, id)),
  }
}

fn bearer(db: State, id: Str) -> Bearer {
  Bearer { id, name_key: unicode.name_key(account.name_of(db, id)) }
}

pub fn Names.participant(self, db: State, id: Str) -> Participant {
  person = contacts.contact(db, id)
  is_me = id == @reader_id
  name = if not is_me and @has_namesake(id, unicode.name_key(person.name)) {
    "{unicode.trim(person.name)} ({person.email})"
  } else {
    person.name
  }

  Participant { id, name, plain_name: person.name, is_me }
}

fn Names.has_namesake(self, id: Str, name_key: Str) -> Bool {
  @bearers.any(other => other.name_key == name_key and other.id != id)
}
