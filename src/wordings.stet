// The wordings of a message that a viewer got: the message itself, and its corrections.
part of state

pub spec fn State.is_taken_back(self, id: Str, position: Position) -> Bool {
  @entries.row((id, position))?.is_taken_back == true
}

pub spec fn State.is_correction(self, id: Str, position: Position, message: Position) -> Bool {
  @entries.row((id, position))?.event == Event.corrected(message)
}

// Whether this is the message itself or a correction of it, and the person was there for it.
pub spec fn State.got_wording(
  self,
  id: Str,
  person_id: Str,
  message: Position,
  wording: Position,
) -> Bool {
  (wording == message or @is_correction(id, wording, message))
    and @was_there(id, person_id, wording)
}

pub spec fn State.is_newest_wording(
  self,
  id: Str,
  person_id: Str,
  message: Position,
  wording: Position,
) -> Bool {
  @got_wording(id, person_id, message, wording) and every other: Position {
    if @got_wording(id, person_id, message, other) { other <= wording }
  }
}

pub data Correction { position: Position, audience: List<Text> }

// The corrections of a message that the viewer got, oldest first.
pub fn State.corrections(self, viewer: Viewer, message: Position) -> List<Correction> {
  spec id = viewer.conversation_id
  claim every position: Position {
    result.any(it => it.position == position)
      == (@is_correction(id, position, message) and @was_there(id, viewer.user_id, position))
  }

  claim every it in result { @saved_entry(id, it.position)?.audience == it.audience }

  @corrections_of(viewer.conversation_id, message).filter_map(position => {
    @entry(viewer, position).map(entry => Correction { position, audience: entry.audience })
  })
}

// The wordings that the viewer got of one of the messages in their history, oldest first.
pub fn State.wordings(self, viewer: Viewer, message: Position) -> List<Position> {
  claim if @was_there(viewer.conversation_id, viewer.user_id, message) {
    every wording: Position {
      result.has(wording) == @got_wording(viewer.conversation_id, viewer.user_id, message, wording)
    }
  }

  first: List<Position> = [message]
  first + @corrections(viewer, message).map(it => it.position)
}

pub fn State.newest_wording(self, viewer: Viewer, message: Position) -> Position {
  claim if @was_there(viewer.conversation_id, viewer.user_id, message) {
    @is_newest_wording(viewer.conversation_id, viewer.user_id, message, result)
  }

  @wordings(viewer, message).max() else panic("the message is its own first wording")
}

fn State.corrections_of(self, id: Str, message: Position) -> List<Position> {
  claim every position: Position {
    result.has(position) == @is_correction(id, position, message)
  }

  @entries.all_with_key(it => it.corrections, (id, message)).keys().map(key => key.1)
}
