// The tests that `State.rules` and `State.invariants` make of each changed row. Nothing else calls
// them, so a mistake in a mutation can't be repeated in the rule that should stop it. `was` is none
// for a new row, and `now` is none for one that was removed.
part of state

// Whoever starts a conversation stays its host. All that anyone else can change is to leave it.
fn may_change(user_id: Str, was: Conversation?, now: Conversation?) -> Bool {
  changed = now else return false
  previous = was else return changed.host_id == user_id
  if changed.host_id != previous.host_id { return false }
  if user_id == previous.host_id { return true }

  changed.title == previous.title
    and (changed.present == previous.present
      or changed.present == previous.present.filter(id => id != user_id))
}

fn has_new_entry(before: State, after: State, id: Str) -> Bool {
  conversation = after.conversations.get(id) else return false
  after.entries.has((id, conversation.latest)) and not before.entries.has((id, conversation.latest))
}

// The line accounts for every difference in the conversation's people and its name. One that
// starts a conversation names its whole audience.
fn tells_what_changed(line: Entry, was: Conversation?, now: Conversation) -> Bool {
  previous = was else return line.event is :started
  has_right_title = match line.event {
    :renamed(title) => now.title == title
    else => now.title == previous.title
  }

  has_right_title and match line.event {
    :started => false
    :wrote(_) | :corrected(_) | :renamed(_) => now.present == previous.present
    :added(ids) => are_just_who_came(ids, previous.present, now.present)
    :removed(id) => id != line.author_id and is_just_who_went(id, previous.present, now.present)
    :left => is_just_who_went(line.author_id, previous.present, now.present)
  }
}

fn are_just_who_came(ids: [Text], were_present: [Text], are_present: [Text]) -> Bool {
  not ids.is_empty()
    and ids.all(id => are_present.has(id) and not were_present.has(id))
    and are_present.all(id => were_present.has(id) or ids.has(id))
    and were_present.all(id => are_present.has(id))
}

fn is_just_who_went(id: Str, were_present: [Text], are_present: [Text]) -> Bool {
  were_present.has(id) and are_present == were_present.filter(other => other != id)
}

// A host who rejoins can't bring anyone along in the same step.
fn has_no_newcomer_without_host(was: Conversation?, now: Conversation?) -> Bool {
  previous = was else return true
  changed = now else return false
  previous.present.has(previous.host_id)
    or changed.present.all(id => id == previous.host_id or previous.present.has(id))
}

fn brings_in_no_blocker(
  before: State,
  user_id: Str,
  was: Conversation?,
  now: Conversation?,
) -> Bool {
  changed = now else return true
  were_present = was?.present else []
  changed.present.all(
    id => id == user_id or were_present.has(id) or not before.blocks.has((id, user_id))
  )
}

fn is_new_or_taken_back(was: Entry?, now: Entry?) -> Bool {
  entry = now else return false
  previous = was else return not entry.is_taken_back
  entry == previous or entry == Entry { ..previous, is_taken_back: true }
}

// Whether this is a wording of a message that's the user's, and is now taken back.
fn is_taken_back_by(after: State, user_id: Str, key: EntryKey) -> Bool {
  position = if after.entries.get(key)?.event is some(:corrected(it)) { it } else { key.1 }
  message = after.entries.get((key.0, position)) else return false
  message.event is :wrote(_) and message.author_id == user_id and message.is_taken_back
}

// This passes over an entry that's being taken back, which was tested when it was new.
fn all_new_entries(before: State, after: State, rule: fn(EntryKey, Entry) -> Bool) -> Bool {
  after.entries.all_changes(
    before.entries,
    (key, was, now) => was is not none or (now is some(entry) and rule(key, entry)),
  )
}

fn is_at_end(before: State, after: State, key: EntryKey) -> Bool {
  (id, position) = key
  position > (before.conversations.get(id)?.latest else 0)
    and after.conversations.get(id)?.latest == position
}

// People see the line that brings them in, and the one that sees them out.
fn is_for_those_present(before: State, after: State, id: Str, entry: Entry) -> Bool {
  were_present = before.conversations.get(id)?.present == entry.audience
  are_present = after.conversations.get(id)?.present == entry.audience
  match entry.event {
    :wrote(_) | :renamed(_) => were_present and are_present
    :started | :added(_) => are_present
    :removed(_) | :left => were_present
    :corrected(message) => before.entries.get((id, message)) is some(sent)
      and after.conversations.get(id) is some(conversation)
      and entry.audience == sent.audience.filter(it => conversation.present.has(it))
  }
}

fn is_title_seen(before: State, key: (Text, Text), was: Membership?, now: Membership?) -> Bool {
  if now?.parting_title == was?.parting_title { return true }
  conversation = before.conversations.get(key.0) else return false
  conversation.present.has(key.1) and now?.parting_title == conversation.title
}

fn saves_parting_title(after: State, id: Str, entry: Entry) -> Bool {
  person_id = match entry.event {
    :removed(removed_id) => removed_id
    :left => entry.author_id
    else => return true
  }

  membership = after.memberships.get((id, person_id)) else return true  // An invariant tests that.
  membership.parting_title == after.conversations.get(id)?.title
}

fn quotes_what_was_seen(before: State, id: Str, entry: Entry) -> Bool {
  :wrote(some(position)) = entry.event else return true
  quoted = before.entries.get((id, position)) else return false
  quoted.event is :wrote(_) | :corrected(_)
    and quoted.audience.has(entry.author_id)
    and not quoted.is_taken_back
}

fn corrects_own_message(before: State, id: Str, entry: Entry) -> Bool {
  :corrected(position) = entry.event else return true
  message = before.entries.get((id, position)) else return false
  message.event is :wrote(_) and message.author_id == entry.author_id and not message.is_taken_back
}

fn is_own_reading(
  after: State,
  user_id: Str,
  key: (Text, Text),
  was: Membership?,
  now: Membership?,
) -> Bool {
  (id, reader_id) = key
  position = now?.read_through else 0
  if position == (was?.read_through else 0) { return true }
  reader_id == user_id
    and after.entries.get((id, position)) is some(entry)
    and entry.audience.has(reader_id)
}

// Those who were there already were tested when they came.
fn are_enrolled(before: State, after: State, id: Str, person_ids: [Text]) -> Bool {
  were_present = before.conversations.get(id)?.present else []
  person_ids.all(it => were_present.has(it) or after.memberships.has((id, it)))
}

fn has_words_if_due(after: State, key: EntryKey) -> Bool {
  entry = after.entries.get(key) else return true
  if entry.is_taken_back { return not after.texts.has(key) }
  entry.event is not :wrote(_) | :corrected(_) or after.texts.get(key)?.owner == key.0
}

fn leaves_no_correction_behind(after: State, key: EntryKey, entry: Entry) -> Bool {
  match entry.event {
    :wrote(_) => not entry.is_taken_back or are_corrections_taken_back(after, key)
    :corrected(message) =>
      entry.is_taken_back or after.entries.get((key.0, message))?.is_taken_back != true
    else => true
  }
}

fn are_corrections_taken_back(after: State, message: EntryKey) -> Bool {
  claim result == every position: Position {
    if after.is_correction(message.0, position, message.1) {
      after.is_taken_back(message.0, position)
    }
  }

  keys = after.entries.all_with_key(it => it.corrections, message).keys()
  keys.all(key => after.entries.get(key)?.is_taken_back == true)
}

// ## What the invariants keep true of all the rows, so that other claims may suppose it

pub spec fn State.is_valid(self) -> Bool {
  @hosts_and_guests_are_members()
    and @audiences_are_members()
    and @memberships_have_conversations()
    and @messages_have_words()
}

pub proof fn new_state_is_valid() { claim State {}.is_valid() }

spec fn State.hosts_and_guests_are_members(self) -> Bool {
  every id: Text {
    if @conversations.row(id) is some(saved) {
      @memberships.row((id, saved.host_id)) is not none
        and every person_id in saved.present { @memberships.row((id, person_id)) is not none }
    }
  }
}

spec fn State.audiences_are_members(self) -> Bool {
  every key: EntryKey {
    if @entries.row(key) is some(saved) {
      every person_id in saved.audience { @memberships.row((key.0, person_id)) is not none }
    }
  }
}

spec fn State.memberships_have_conversations(self) -> Bool {
  every key: (Text, Text) {
    if @memberships.row(key) is not none { @conversations.row(key.0) is not none }
  }
}

spec fn State.messages_have_words(self) -> Bool {
  every key: EntryKey {
    if @entries.row(key) is some(saved) {
      if saved.is_taken_back {
        @texts.row(key) is none
      } else {
        saved.event is not :wrote(_) | :corrected(_) or @texts.row(key)?.owner == key.0
      }
    }
  }
}

// `all_changes` only finds the differences between two states of the same change.
spec fn is_one_change(before: State, after: State) -> Bool {
  after.conversations.has_same_origin(before.conversations)
    and after.memberships.has_same_origin(before.memberships)
    and after.entries.has_same_origin(before.entries)
    and after.texts.has_same_origin(before.texts)
}
