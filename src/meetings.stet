// Whom a viewer has met.
part of state

// Whether they've been in this conversation at the same time, going only by lines that both saw.
pub spec fn State.were_together(self, id: Str, person_id: Str, other_id: Str) -> Bool {
  any position: Position {
    @entries.row((id, position)) is some(saved) and saved.brings_together(person_id, other_id)
  }
}

spec fn State.is_companion(self, id: Str, person_id: Str, other_id: Str) -> Bool {
  other_id != person_id and @was_ever_in(id, other_id) and @were_together(id, person_id, other_id)
}

// Whether both were there for some line, in any conversation.
pub spec fn State.have_met(self, person_id: Str, other_id: Str) -> Bool {
  any key: EntryKey {
    @was_there(key.0, person_id, key.1) and @was_there(key.0, other_id, key.1)
  }
}

// Everyone else whom the viewer has ever been with in the conversation.
pub fn State.companions(self, viewer: Viewer) -> List<Text> {
  claim every other: Text {
    result.has(other)
      == (other != viewer.user_id
        and @was_ever_in(viewer.conversation_id, other)
        and @were_together(viewer.conversation_id, viewer.user_id, other))
  }

  (id, user_id) = (viewer.conversation_id, viewer.user_id)
  @everyone_in(id).filter(other => @has_meeting(id, user_id, other))
}

// Everyone else whom the user has ever been with, in any conversation.
pub fn State.all_companions(self, user: User) -> Set<Text> {
  claim every other: Text {
    result.has(other) == any id: Text {
      @was_ever_in(id, user.id) and @is_companion(id, user.id, other)
    }
  }

  viewers = @viewers(user)
  var met = Set<Text>()
  for done, viewer in viewers {
    invariant every other: Text {
      met.has(other) == viewers[..done].any(it => @is_companion(it.conversation_id, user.id, other))
    }

    // The same people are in many of them, and looking for a meeting is most of the work.
    id = viewer.conversation_id
    met.extend(@everyone_in(id).filter(it => not met.has(it) and @has_meeting(id, user.id, it)))
  }

  met
}
