// Blocking a host, and the list of whom you've blocked.
import unicode
import server/backend { Tx, User }
import ./contacts { Contact }
import ./state { State }

export query mine(user: User, db: State) -> List<Contact> {
  claim succeeds and every host_id: Text {
    result.any(it => it.id == host_id) == db.has_blocked(user.id, host_id)
  }

  hosts = db.blocked_by(user).map(id => contacts.contact(db, id))
  hosts.sorted_by(it => (unicode.lower(it.name), it.email))
}

// `id` is a conversation's, and the user leaves it too. Like leaving, this works on a full server.
export mutation block_host(edit db: State, edit tx: Tx, id: Text) {
  claim succeeds
    == ((old db).was_ever_in(id, old tx.user_id) and not (old db).is_host(id, old tx.user_id))
  claim if succeeds {
    not db.is_present(id, old tx.user_id) and not db.is_listed(id, old tx.user_id)
  }

  db.block_host(tx, id)
  tx.allow_when_full()
}

export mutation unblock(edit db: State, edit tx: Tx, host_id: Text) {
  claim not db.has_blocked(tx.user_id, host_id)

  db.unblock(tx, host_id)
}
