// Who may see and do what. State's tables are private, so queries get their rows from these
// functions, and don't test the caller themselves. Nor do wordings.stet, replies.stet, paging.stet
// and meetings.stet, which only work on what these let through.
//
// `rejoin`, `block_host` and `mark_read` each have a refusal of their own besides, and
// `State.rules` tests the caller again after every change.
part of state

// ## Seeing

pub spec fn State.was_ever_in(self, id: Str, person_id: Str) -> Bool {
  @memberships.row((id, person_id)) is not none
}

pub spec fn State.was_there(self, id: Str, person_id: Str, position: Position) -> Bool {
  @entries.row((id, position)) is some(saved) and saved.audience.has(person_id)
}

pub spec fn State.has_blocked(self, person_id: Str, host_id: Str) -> Bool {
  @blocks.row((person_id, host_id)) is not none
}

// A person's list has the conversations that they were ever in, unless they've blocked the host.
pub spec fn State.is_listed(self, id: Str, person_id: Str) -> Bool {
  @was_ever_in(id, person_id)
    and if @conversations.row(id) is some(saved) { not @has_blocked(person_id, saved.host_id) }
}

// What's saved at a position, whoever is asking. Only claims can call these.
pub spec fn State.saved_entry(self, id: Str, position: Position) -> Entry? {
  @entries.row((id, position))
}

pub spec fn State.words(self, id: Str, position: Position) -> Text? {
  stored = try @texts.row((id, position))
  Text(try stored.read(private_rows.read_as(id)))
}

// Whether the two states are the same, apart from the words of messages that this person missed.
pub spec fn State.differs_only_in_missed_words(self, other: State, person_id: Str) -> Bool {
  identical(other, State { ..self, texts: other.texts }) and every key: EntryKey {
    if @was_there(key.0, person_id, key.1) { identical(@texts.row(key), other.texts.row(key)) }
  }
}

// Someone who is in a conversation, or once was. Only this module can make one.
pub check Viewer { pub readonly user_id: Text, pub readonly conversation_id: Text }

pub fn State.viewer(self, user: User, id: Str) -> Viewer {
  claim succeeds == @memberships.has((id, user.id))
  claim if succeeds { result.user_id == user.id and result.conversation_id == id }

  if not @memberships.has((id, user.id)) { fail no_such_conversation() }
  Viewer { user_id: user.id, conversation_id: id }
}

// A Viewer for each conversation that the user has ever been in.
pub fn State.viewers(self, user: User) -> List<Viewer> {
  claim every viewer in result {
    viewer.user_id == user.id and @was_ever_in(viewer.conversation_id, user.id)
  }

  claim every id: Text {
    result.any(it => it.conversation_id == id) == @was_ever_in(id, user.id)
  }

  keys = @memberships.all_with_key(it => it.person, user.id).keys()
  keys.map(key => Viewer { user_id: user.id, conversation_id: key.0 })
}

// The same, without those whose host the user has blocked.
pub fn State.listed_viewers(self, user: User) -> List<Viewer> {
  claim every viewer in result {
    viewer.user_id == user.id and @is_listed(viewer.conversation_id, user.id)
  }

  claim every id: Text {
    result.any(it => it.conversation_id == id) == @is_listed(id, user.id)
  }

  if @blocks.count_under(user.id) == 0 { return @viewers(user) }
  @viewers(user).filter(viewer => not @has_blocked_host(viewer))
}

pub fn State.has_blocked_host(self, viewer: Viewer) -> Bool {
  current = @conversations.get(viewer.conversation_id) else panic("a conversation is never removed")
  @blocks.has((viewer.user_id, current.host_id))
}

// The ids of the hosts whom the user has blocked.
pub fn State.blocked_by(self, user: User) -> List<Text> {
  claim every host_id: Text { result.has(host_id) == @has_blocked(user.id, host_id) }

  @blocks.all().under(user.id).keys().map(key => key.1)
}

// A stranger is told the same as for an id that doesn't exist.
fn no_such_conversation() -> CallError { calls.not_found("We couldn't find that conversation.") }

// Its name today for someone who is in it, and otherwise the one that was saved when they went.
pub spec fn State.title_known_to(self, id: Str, person_id: Str) -> Title? {
  if @is_present(id, person_id) {
    @conversations.row(id)?.title
  } else {
    @memberships.row((id, person_id))?.parting_title
  }
}

// The conversation as the viewer knows it. For someone who is out, that's as they left it.
pub fn State.conversation(self, viewer: Viewer) -> Conversation {
  current = @conversations.get(viewer.conversation_id) else panic("a conversation is never removed")
  if current.present.has(viewer.user_id) {
    if @entry(viewer, current.latest) is not none { return current }

    // The newest line is a correction that didn't go to them.
    [latest] = @positions_before(viewer, none, 1) else panic("joining adds an entry")
    return Conversation { ..current, latest }
  }

  membership = @memberships.get((viewer.conversation_id, viewer.user_id))
  [(key, departure)] =
    @seen_by(viewer).reversed().limit(1).to_list() else panic("leaving adds an entry")
  Conversation {
    title: membership?.parting_title else panic("leaving saves the title"),
    host_id: current.host_id,
    present: departure.audience.filter(id => id != viewer.user_id),
    latest: key.1,
  }
}

// The people whom the viewer could add back. Only the host sees them, while in the conversation.
pub fn State.former_members(self, viewer: Viewer) -> List<Text> {
  conversation = @conversation(viewer)
  if not conversation.is_managed_by(viewer.user_id) { return [] }

  @everyone_in(viewer.conversation_id).filter(id => not conversation.present.has(id))
}

fn State.everyone_in(self, id: Str) -> List<Text> {
  claim every person_id: Text { result.has(person_id) == @was_ever_in(id, person_id) }

  @memberships.all().under(id).keys().map(key => key.1)
}

// Returns none for an entry that the viewer missed, just as if there weren't one.
pub fn State.entry(self, viewer: Viewer, position: Position) -> Entry? {
  @entry_for(viewer.user_id, (viewer.conversation_id, position))
}

// Whether there's a message at this position, and not just a correction, that the viewer got.
pub fn State.sees_message(self, viewer: Viewer, position: Position) -> Bool {
  @entry(viewer, position)?.event is some(:wrote(_))
}

fn State.entry_for(self, user_id: Str, key: EntryKey) -> Entry? {
  claim (result is not none) == (@entries.row(key) is some(saved) and saved.audience.has(user_id))

  entry = try @entries.get(key)
  if entry.audience.has(user_id) { entry } else { none }
}

// This is the only way to a message's words, as main.stet claims.
pub fn State.text(self, viewer: Viewer, position: Position) -> Text? {
  // Nobody gets the words of a message that they weren't there for.
  claim if result is not none {
    @entries.row((viewer.conversation_id, position)) is some(saved)
      and saved.audience.has(viewer.user_id)
  }

  // Nor of a wording that was taken back, which the rules make every wording of its message.
  claim if @is_valid() and @is_taken_back(viewer.conversation_id, position) { result is none }

  // Anyone who was there gets that message's own words.
  claim if @was_there(viewer.conversation_id, viewer.user_id, position) {
    result == @words(viewer.conversation_id, position)
  }

  if @entry(viewer, position) is none { return none }
  stored = try @texts.get((viewer.conversation_id, position))
  Text(try stored.read(private_rows.read_as(viewer.conversation_id)))
}

// ## Seeing by an index
//
// Each of these has the viewer's id in its key, so it never has to step over what they missed.

type EntryWalk = store.Iter<EntryKey, Entry, store.InMemory, store.ByIndex<EntryKey>>

fn State.seen_by(self, viewer: Viewer) -> EntryWalk {
  from self
  claim not result.has_started
  claim every key: EntryKey {
    if result.plan.rows.has(key) { @was_there(key.0, viewer.user_id, key.1) }
  }

  @entries.all_with_key(it => it.seen_by, viewer.user_id).under(viewer.conversation_id)
}

fn State.unread(self, viewer: Viewer) -> EntryWalk {
  from self
  claim not result.has_started

  // Nothing is counted but other people's wordings that the viewer was there for, each once. The
  // prover doesn't follow `under` or `after` on an index, so state.tests checks the exact count.
  claim result.plan.is_exact
  claim every key: EntryKey {
    if result.plan.rows.has(key) {
      @entries.row(key) is some(saved) and saved.is_message_to(viewer.user_id)
    }
  }

  id = viewer.conversation_id
  received = @entries.all_with_key(it => it.sent_to, viewer.user_id).under(id)
  received.after((id, @read_through(id, viewer.user_id)))
}

fn State.replies_to(self, viewer: Viewer, wording: Position) -> EntryWalk {
  from self
  claim not result.has_started and result.plan.is_exact and not result.plan.is_limited
  claim every key: EntryKey {
    result.plan.rows.has(key)
      == (key.0 == viewer.conversation_id
        and @entries.row(key) is some(saved)
        and saved.is_reply_for(viewer.user_id, wording))
  }

  @entries.all_with_key(it => it.replies, (viewer.conversation_id, wording, viewer.user_id))
}

fn State.met_by_index(self, id: Text, person_id: Text, other_id: Text) -> Bool {
  claim result == (person_id != other_id and @met_in(id, person_id, other_id))

  pair = if person_id < other_id { (id, person_id, other_id) } else { (id, other_id, person_id) }
  @entries.count_by(it => it.meetings, pair) > 0
}

// ## Doing

pub fn Conversation.is_managed_by(self, user_id: Str) -> Bool {
  @host_id == user_id and @present.has(user_id)
}

// Whether the user may start a conversation with this person, or add them to one.
pub fn State.may_bring_in(self, tx: Tx, person_id: Str) -> Bool {
  not @blocks.has((person_id, tx.user_id))
}

// Each of these returns the conversation to change, or else says why the user may not.
fn State.as_known(self, tx: Tx, id: Str) -> Conversation {
  if not @memberships.has((id, tx.user_id)) { fail no_such_conversation() }
  @conversations.get(id) else panic("a conversation is never removed")
}

fn State.as_member(self, tx: Tx, id: Str) -> Conversation {
  conversation = @as_known(tx, id)
  if not conversation.present.has(tx.user_id) {
    fail calls.forbidden("You're no longer in this conversation.")
  }

  conversation
}

fn State.as_host(self, tx: Tx, id: Str) -> Conversation {
  conversation = @as_member(tx, id)
  if conversation.host_id != tx.user_id {
    fail calls.forbidden("Only the person who started this conversation can do that.")
  }

  conversation
}

// The refusal is the same for another's message, for one that the user missed and for none at all.
fn State.own_message(self, tx: Tx, id: Str, position: Position) -> Entry {
  if @entry_for(tx.user_id, (id, position)) is some(entry)
      and entry.event is :wrote(_)
      and entry.author_id == tx.user_id {
    return entry
  }

  fail calls.forbidden("Only the person who wrote a message can do that.")
}
