// Whom a viewer has met. Two people *meet* in a conversation when both see a line that brings one
// of them in. That decides whose names could be confused, in names.stet. A user's *contacts*, in
// contacts.stet, are the people whom they've met anywhere and haven't blocked.
part of state

pub spec fn State.met_in(self, id: Str, person_id: Str, other_id: Str) -> Bool {
  any position: Position {
    @entries.row((id, position)) is some(saved) and saved.is_meeting_of(person_id, other_id)
  }
}

spec fn State.is_one_of_people_met(self, id: Str, person_id: Str, other_id: Str) -> Bool {
  other_id != person_id and @was_ever_in(id, other_id) and @met_in(id, person_id, other_id)
}

// This says less than `met_in`: the line may be of any kind, and in any conversation.
pub spec fn State.shared_any_line(self, person_id: Str, other_id: Str) -> Bool {
  any key: EntryKey {
    @was_there(key.0, person_id, key.1) and @was_there(key.0, other_id, key.1)
  }
}

// Everyone else whom the viewer has met in their conversation.
pub fn State.people_met(self, viewer: Viewer) -> List<Text> {
  claim every other: Text {
    result.has(other)
      == (other != viewer.user_id
        and @was_ever_in(viewer.conversation_id, other)
        and @met_in(viewer.conversation_id, viewer.user_id, other))
  }

  (id, user_id) = (viewer.conversation_id, viewer.user_id)
  @everyone_in(id).filter(other => @met_by_index(id, user_id, other))
}

// Everyone else whom the user has met, in any conversation.
pub fn State.people_met_anywhere(self, user: User) -> Set<Text> {
  claim every other: Text {
    result.has(other) == any id: Text {
      @was_ever_in(id, user.id) and @is_one_of_people_met(id, user.id, other)
    }
  }

  viewers = @viewers(user)
  var met = Set<Text>()
  for done, viewer in viewers {
    invariant every other: Text {
      met.has(other)
        == viewers[..done].any(it => @is_one_of_people_met(it.conversation_id, user.id, other))
    }

    // The same people are in many of them, and looking for a meeting is most of the work.
    id = viewer.conversation_id
    met.extend(@everyone_in(id).filter(it => not met.has(it) and @met_by_index(id, user.id, it)))
  }

  met
}
