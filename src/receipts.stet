// Who has read a message, and who still hasn't.
import ./names { Names, Participant }
import ./own_view { is_receipt_of }
import ./state { Entry, Position, State, Viewer }

// The writer is in neither list.
pub data Receipt {
  read_by: List<Participant>,
  waiting_for: List<Participant>,
  is_read_by_all: Bool,
}

pub fn receipt_for(
  db: State,
  viewer: Viewer,
  known: Names,
  position: Position,
  entry: Entry,
) -> Receipt {
  // It's read by all just when everyone else who was there has read it, whoever is there now.
  claim result.is_read_by_all
    == every id in entry.audience { id == entry.author_id or db.has_read(viewer, id, position) }

  // Nobody is said to have read it who hasn't, or to be keeping it waiting who wasn't sent it.
  claim every reader in result.read_by {
    entry.audience.has(reader.id) and db.has_read(viewer, reader.id, position)
  }

  claim every other in result.waiting_for {
    entry.audience.has(other.id) and not db.has_read(viewer, other.id, position)
  }

  // Nobody who was sent it is left off both lists.
  claim every id in entry.audience {
    id == entry.author_id
      or result.read_by.any(it => it.id == id)
      or result.waiting_for.any(it => it.id == id)
  }

  // The same, in terms of the saved read positions.
  claim is_receipt_of(db, viewer.conversation_id, position, entry, result)

  recipients = entry.audience.filter(id => id != entry.author_id)
  readers = recipients.filter(id => db.has_read(viewer, id, position))
  others = recipients.filter(id => not db.has_read(viewer, id, position))
  Receipt {
    read_by: readers.map(id => known.participant(db, id)),
    waiting_for: others.map(id => known.participant(db, id)),
    is_read_by_all: others.is_empty(),
  }
}
