// Read positions, and the receipts and unread counts that follow from them.
part of state

// Someone who is out of the conversation may do this too, for the messages that they were sent.
pub fn State.mark_read(edit self, tx: Tx, id: Str, through: Position) {
  // It always works for something that the user can see, and goes just that far, but never back.
  claim succeeds == (old @was_ever_in(id, tx.user_id) and old @was_there(id, tx.user_id, through))
  claim if succeeds {
    @read_through(id, tx.user_id) == max(old @read_through(id, tx.user_id), through)
  }

  membership = @memberships.get((id, tx.user_id)) else fail no_such_conversation()
  if @entry_for(tx.user_id, (id, through)) is none {
    fail calls.invalid("You can only mark a message read if you can see it.")
  }

  if through > membership.read_through {
    @memberships.put((id, tx.user_id), Membership { ..membership, read_through: through })
  }
}

pub spec fn State.read_position(self, id: Str, person_id: Str) -> Position {
  @memberships.row((id, person_id))?.read_through else 0
}

fn State.read_through(self, id: Str, person_id: Str) -> Position {
  claim result == @read_position(id, person_id)

  @memberships.get((id, person_id))?.read_through else 0
}

// Whether this person has read the message, and each correction that they and the viewer both got.
pub spec fn State.is_read_by(
  self,
  id: Str,
  viewer_id: Str,
  person_id: Str,
  message: Position,
) -> Bool {
  message <= @read_position(id, person_id) and every wording: Position {
    if @got_wording(id, viewer_id, message, wording) and @was_there(id, person_id, wording) {
      wording <= @read_position(id, person_id)
    }
  }
}

// Those of these people who have read the message, as far as the viewer may know.
pub fn State.readers_among(
  self,
  viewer: Viewer,
  person_ids: [Text],
  message: Position,
) -> List<Text> {
  claim result
    == person_ids.filter(it => @is_read_by(viewer.conversation_id, viewer.user_id, it, message))

  corrections = @corrections(viewer, message)
  person_ids.filter(person_id => {
    through = @read_through(viewer.conversation_id, person_id)
    message <= through
      and corrections.all(it => it.position <= through or not it.audience.has(person_id))
  })
}

pub fn State.unread_count(self, viewer: Viewer) -> Int { @unread(viewer).count() }

pub fn State.first_unread(self, viewer: Viewer) -> Position? {
  @unread(viewer).limit(1).keys().first()?.1
}
