// Who may see and do what. State's tables are private, so queries get their rows from these
// functions, and don't test the caller themselves.
part of state

// ## Seeing

// Someone who is in a conversation, or once was. Only this module can make one.
pub check Viewer { pub readonly user_id: Text, pub readonly conversation_id: Text }

pub fn State.viewer(self, user: User, id: Str) -> Viewer {
  if not @memberships.has((id, user.id)) { fail no_such_conversation() }
  Viewer { user_id: user.id, conversation_id: id }
}

// A Viewer for each conversation that the user has ever been in.
pub fn State.viewers(self, user: User) -> List<Viewer> {
  keys = @memberships.all_with_key(it => it.person, user.id).keys()
  keys.map(key => Viewer { user_id: user.id, conversation_id: key.0 })
}

// A stranger is told the same as for an id that doesn't exist.
fn no_such_conversation() -> CallError { calls.not_found("We couldn't find that conversation.") }

// The conversation as the viewer knows it. For someone who is out, that's as they left it.
pub fn State.conversation(self, viewer: Viewer) -> Conversation {
  current = @conversations.get(viewer.conversation_id) else panic("a conversation is never removed")
  if current.present.has(viewer.user_id) { return current }

  [(key, departure)] =
    @seen_by(viewer).reversed().limit(1).to_list() else panic("leaving adds an entry")
  Conversation {
    title: current.title,
    host_id: current.host_id,
    present: departure.audience.filter(id => id != viewer.user_id),
    latest: key.1,
  }
}

// The people whom the viewer could add back. Only the host sees them, while in the conversation.
pub fn State.former_members(self, viewer: Viewer) -> List<Text> {
  conversation = @conversation(viewer)
  if not conversation.is_managed_by(viewer.user_id) { return [] }

  everyone = @memberships.all().under(viewer.conversation_id).keys().map(key => key.1)
  everyone.filter(id => not conversation.present.has(id))
}

// This goes by an index, so what the viewer missed doesn't even make it slower.
fn State.seen_by(
  self,
  viewer: Viewer,
) -> store.Iter<EntryKey, Entry, store.InMemory, store.ByIndex<EntryKey>> {
  from self
  claim not result.has_started

  @entries.all_with_key(it => it.seen_by, viewer.user_id).under(viewer.conversation_id)
}

// ## Doing

pub fn Conversation.is_managed_by(self, user_id: Str) -> Bool {
  @host_id == user_id and @present.has(user_id)
}

// Each of these returns the conversation to change, or else says why the user may not.
fn State.as_known(self, tx: Tx, id: Str) -> Conversation {
  if not @memberships.has((id, tx.user_id)) { fail no_such_conversation() }
  @conversations.get(id) else panic("a conversation is never removed")
}

fn State.as_member(self, tx: Tx, id: Str) -> Conversation {
  conversation = @as_known(tx, id)
  if not conversation.present.has(tx.user_id) {
    fail calls.forbidden("You're no longer in this conversation.")
  }

  conversation
}

fn State.as_host(self, tx: Tx, id: Str) -> Conversation {
  conversation = @as_member(tx, id)
  if conversation.host_id != tx.user_id {
    fail calls.forbidden("Only the person who started this conversation can do that.")
  }

  conversation
}
