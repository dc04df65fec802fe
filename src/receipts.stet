// Who has read a message, and who still hasn't.
import ./names { Names, Participant }
import ./own_view { is_receipt_of }
import ./state { Entry, Position, State, Viewer }

// The writer is in no list. `missed_by` didn't get the wording that the viewer sees, and each of
// them is in one of the other lists too.
pub data Receipt {
  read_by: List<Participant>,
  waiting_for: List<Participant>,
  missed_by: List<Participant>,
  is_read_by_all: Bool,
}

pub fn receipt_for(
  db: State,
  viewer: Viewer,
  known: Names,
  position: Position,
  entry: Entry,
  wording: Position,
) -> Receipt {
  spec conversation_id = viewer.conversation_id

  // It's read by all just when everyone else who was there has read it, whoever is there now.
  claim result.is_read_by_all == every id in entry.audience {
    id == entry.author_id or db.is_read_by(conversation_id, viewer.user_id, id, position)
  }

  // No correction lets anyone off.
  claim if result.is_read_by_all {
    every id in entry.audience {
      id == entry.author_id or db.read_position(conversation_id, id) >= position
    }
  }

  // Each list has just the people that it should, so nobody who was sent it is left off.
  claim is_receipt_of(db, conversation_id, viewer.user_id, position, entry, wording, result)

  shown = db.entry(viewer, wording) else panic("the wording is one that the viewer got")
  recipients = entry.audience.filter(id => id != entry.author_id)
  readers = db.readers_among(viewer, recipients, position)
  others = recipients.filter(id => not readers.has(id))
  prove others
    == recipients.filter(id => not db.is_read_by(conversation_id, viewer.user_id, id, position))
  missed = recipients.filter(id => not shown.audience.has(id))
  prove missed == recipients.filter(id => not db.was_there(conversation_id, id, wording))
  Receipt {
    read_by: readers.map(id => known.participant(db, id)),
    waiting_for: others.map(id => known.participant(db, id)),
    missed_by: missed.map(id => known.participant(db, id)),
    is_read_by_all: others.is_empty(),
  }
}
