// Counting and listing the replies to a message, from those that `replies_to` lets a viewer see.
part of state

// Whether the person saw this reply and got the wording that it quotes, and neither is taken back.
pub spec fn State.sees_reply(
  self,
  id: Str,
  person_id: Str,
  message: Position,
  reply: Position,
) -> Bool {
  @entries.row((id, reply))?.event is some(:wrote(some(wording)))
    and @was_there(id, person_id, reply)
    and @got_wording(id, person_id, message, wording)
    and not @is_taken_back(id, reply)
    and not @is_taken_back(id, message)
}

// How many replies the viewer sees to one of the messages in their history.
pub fn State.reply_count(self, viewer: Viewer, message: Position) -> Int {
  spec id = viewer.conversation_id
  claim if @was_there(id, viewer.user_id, message) {
    (result > 0) == any reply: Position { @sees_reply(id, viewer.user_id, message, reply) }
  }

  claim result == @quotable_wordings(viewer, message).sum(it => @number_indexed(viewer, it))

  wordings = @quotable_wordings(viewer, message)
  count = wordings.sum(wording => @count_replies_to(viewer, wording))
  prove (count > 0) == wordings.any(wording => @count_replies_to(viewer, wording) > 0)
  count
}

// The last `limit` of those replies, oldest first.
pub fn State.last_replies(self, viewer: Viewer, message: Position, limit: u8) -> List<Position> {
  claim every reply in result {
    @sees_reply(viewer.conversation_id, viewer.user_id, message, reply)
  }

  claim result.is_sorted()
  claim result.size == min(@reply_count(viewer, message), limit)

  wordings = @quotable_wordings(viewer, message)
  var found = List<Position>()
  for done, wording in wordings {
    invariant every reply in found {
      @sees_reply(viewer.conversation_id, viewer.user_id, message, reply)
    }

    invariant min(found.size, limit)
      == min(wordings[..done].sum(it => @number_indexed(viewer, it)), limit)

    found += @last_replies_to(viewer, wording, limit)
  }

  found.sort()
  found[max(found.size - limit, 0)..]
}

// Replies to any other wording are left out, or they'd show that the viewer had missed one.
fn State.quotable_wordings(self, viewer: Viewer, message: Position) -> List<Position> {
  spec id = viewer.conversation_id
  claim every wording: Position {
    result.has(wording)
      == (@was_there(id, viewer.user_id, message)
        and not @is_taken_back(id, message)
        and @got_wording(id, viewer.user_id, message, wording))
  }

  if @entry(viewer, message)?.is_taken_back == false { @wordings(viewer, message) } else { [] }
}

// The store's counts stop at 2^50.
spec fn State.number_indexed(self, viewer: Viewer, wording: Position) -> Int {
  key = (viewer.conversation_id, wording, viewer.user_id)
  min(@entries.rows_with(it => it.replies, key).size(), 1 << 50)
}

fn State.count_replies_to(self, viewer: Viewer, wording: Position) -> Size {
  claim result == @number_indexed(viewer, wording)
  claim (result > 0) == any reply: Position {
    @entries.row((viewer.conversation_id, reply)) is some(saved)
      and saved.is_reply_for(viewer.user_id, wording)
  }

  @replies_to(viewer, wording).count()
}

fn State.last_replies_to(self, viewer: Viewer, wording: Position, limit: u8) -> List<Position> {
  claim every reply in result {
    @entries.row((viewer.conversation_id, reply)) is some(saved)
      and saved.is_reply_for(viewer.user_id, wording)
  }

  claim result.size == min(@number_indexed(viewer, wording), limit)

  @replies_to(viewer, wording).reversed().limit(limit).keys().map(key => key.1)
}
