// Writing in a conversation, correcting or taking back what was written, and marking it read.
import server/backend { Tx }
import ./state { State }

pub type MessageText = state.MessageText
pub type Position = state.Position

// Writing also marks it read, as far as `seen_through`.
export mutation send(
  edit db: State,
  edit tx: Tx,
  id: Text,
  text: MessageText,
  quoting: Position?,
  seen_through: Position?,
) {
  // A valid message is accepted, and saved with just the words and the quotation that were sent.
  spec has_seen = if seen_through is some(position) {
    (old db).was_there(id, old tx.user_id, position)
  }

  claim if (old db).is_valid() and has_seen {
    succeeds == (old db).may_write(id, tx.user_id, quoting)
  }

  claim if succeeds { db.has_new_message(old db, id, text, quoting) }

  // It never marks more than the writer's screen had.
  claim if succeeds {
    was = (old db).read_position(id, tx.user_id)
    db.read_position(id, tx.user_id) == max(was, seen_through else was)
  }

  db.write(tx, id, text, quoting)
  if seen_through is some(position) { db.mark_read(tx, id, position) }
}

// This returns nothing, and takes no `Edit`, which would have to return the words. A result is kept
// to answer a repeat with, and would outlast the message being taken back.
export mutation correct(
  edit db: State,
  edit tx: Tx,
  id: Text,
  position: Position,
  text: MessageText,
) {
  claim if succeeds {
    identical(db, old db) or db.has_new_wording(old db, id, position, text)
  }

  db.correct(tx, id, position, text)
}

// Like leaving, this works on a full server.
export mutation take_back(edit db: State, edit tx: Tx, id: Text, position: Position) {
  claim if (old db).is_valid() { succeeds == (old db).is_writer(id, old tx.user_id, position) }
  claim if succeeds { db.is_taken_back(id, position) }

  db.take_back(tx, id, position)
  tx.allow_when_full()
}

// `through` is the last line that the screen showed, so a message that has come since stays unread.
export mutation mark_read(edit db: State, edit tx: Tx, id: Text, through: Position) {
  claim if (old db).is_valid() { succeeds == (old db).was_there(id, tx.user_id, through) }
  claim if succeeds {
    db.read_position(id, tx.user_id) == max((old db).read_position(id, tx.user_id), through)
  }

  db.mark_read(tx, id, through)
}
