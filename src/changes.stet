// Every change that can be made to a conversation, each on behalf of `tx.user_id`.
part of state

const max_people = 20
const positions_per_ms = 100

pub spec fn State.is_present(self, id: Str, person_id: Str) -> Bool {
  @conversations.row(id) is some(saved) and saved.present.has(person_id)
}

pub spec fn State.is_host(self, id: Str, person_id: Str) -> Bool {
  @conversations.row(id)?.host_id == person_id
}

pub spec fn State.is_in_charge(self, id: Str, person_id: Str) -> Bool {
  @is_host(id, person_id) and @is_present(id, person_id)
}

spec fn State.head_count(self, id: Str) -> Int { @conversations.row(id)?.present.size else 0 }

pub spec fn State.may_write(self, id: Str, person_id: Str, quoting: Position?) -> Bool {
  @is_present(id, person_id)
    and if quoting is some(quoted) {
      @was_there(id, person_id, quoted)
        and @entries.row((id, quoted))?.event is some(:wrote(_) | :corrected(_))
        and not @is_taken_back(id, quoted)
    }
}

// Whether the newest line is this message, and wasn't there before.
pub spec fn State.has_new_message(
  self,
  before: State,
  id: Str,
  text: MessageText,
  quoting: Position?,
) -> Bool {
  @conversations.row(id) is some(saved)
    and before.entries.row((id, saved.latest)) is none
    and @entries.row((id, saved.latest))?.event == Event.wrote(quoting)
    and @words(id, saved.latest) == text
}

pub fn State.start(edit self, tx: Tx, id: Str, title: Title, guest_ids: [Text]) {
  proved require every guest_id in guest_ids { not @has_blocked(guest_id, tx.user_id) }

  // Anyone can start one with up to 19 others, and just they are in it.
  claim if guest_ids.size <= 19 { succeeds }
  claim if succeeds { @is_host(id, tx.user_id) and @head_count(id) <= 20 }
  claim if succeeds {
    every other: Text {
      @is_present(id, other) == (other == tx.user_id or guest_ids.has(other))
    }
  }

  if @conversations.has(id) { panic("an id is only given out once") }

  var conversation = Conversation { title, host_id: tx.user_id, present: [] }
  host_ids: List<Text> = [tx.user_id]
  _ = @admit(id, edit conversation.present, host_ids + guest_ids)
  _ = @record(tx, id, edit conversation, :started)
  @conversations.put(id, conversation)
}

// Anyone who is in it already is passed over, since the host's screen may have been out of date.
pub fn State.add_people(edit self, tx: Tx, id: Str, person_ids: [Text]) {
  proved require every person_id in person_ids { not @has_blocked(person_id, tx.user_id) }

  // The host can add anyone who is out, if there's room, and just they come in.
  spec absent_count = person_ids.count(it => not old @is_present(id, it))
  spec has_room = old @head_count(id) + absent_count <= 20
  claim if old @is_valid() and old @is_in_charge(id, tx.user_id) and has_room {
    succeeds == (absent_count > 0)
  }

  claim if succeeds { old @is_in_charge(id, tx.user_id) and @head_count(id) <= 20 }
  claim if succeeds {
    every other: Text {
      @is_present(id, other) == (old @is_present(id, other) or person_ids.has(other))
    }
  }

  var conversation = @as_host(tx, id)
  newcomers = @admit(id, edit conversation.present, person_ids)
  if newcomers.is_empty() { fail calls.invalid("They're already in this conversation.") }

  _ = @record(tx, id, edit conversation, :added(newcomers))
  @conversations.put(id, conversation)
}

pub fn State.rejoin(edit self, tx: Tx, id: Str) {
  // A host who is out can come back if there's room, and nobody else can.
  claim if old @is_valid() {
    succeeds
      == (old @is_host(id, tx.user_id)
        and not old @is_present(id, tx.user_id)
        and old @head_count(id) < 20)
  }

  claim if succeeds {
    every other: Text {
      @is_present(id, other) == (old @is_present(id, other) or other == tx.user_id)
    }
  }

  var conversation = @as_known(tx, id)
  if conversation.present.has(tx.user_id) {
    fail calls.invalid("You're already in this conversation.")
  }

  if conversation.host_id != tx.user_id {
    fail calls.forbidden("Only the person who started this conversation can add you back.")
  }

  newcomers = @admit(id, edit conversation.present, [tx.user_id])
  _ = @record(tx, id, edit conversation, :added(newcomers))
  @conversations.put(id, conversation)
}

pub fn State.remove_person(edit self, tx: Tx, id: Str, person_id: Str) {
  // The host can remove anyone who is there, and nobody else goes with them.
  claim if old @is_valid() {
    succeeds == (old @is_in_charge(id, tx.user_id) and old @is_present(id, person_id))
  }

  claim if succeeds {
    every other: Text {
      @is_present(id, other) == (old @is_present(id, other) and other != person_id)
    }
  }

  conversation = @as_host(tx, id)
  if not conversation.present.has(person_id) {
    fail calls.invalid("They're no longer in this conversation.")
  }

  @see_out(tx, id, conversation, person_id)
}

pub fn State.leave(edit self, tx: Tx, id: Str) {
  // Nobody is ever stuck in a conversation, or takes anyone with them.
  claim succeeds == (old @was_ever_in(id, tx.user_id) and old @is_present(id, tx.user_id))
  claim if succeeds {
    every other: Text {
      @is_present(id, other) == (old @is_present(id, other) and other != tx.user_id)
    }
  }

  conversation = @as_member(tx, id)
  @see_out(tx, id, conversation, tx.user_id)
}

// Returns the name as it's saved.
pub fn State.rename(edit self, tx: Tx, id: Str, change: Edit<Title>) -> Title {
  var conversation = @as_host(tx, id)
  title = change.over(conversation.title)
  if title == conversation.title { return title }

  conversation.title = title
  _ = @record(tx, id, edit conversation, :renamed(title))
  @conversations.put(id, conversation)
  title
}

pub fn State.write(edit self, tx: Tx, id: Str, text: MessageText, quoting: Position?) {
  // Anyone who is there can write, and quote any wording that they got, until it's taken back.
  claim if old @is_valid() { succeeds == old @may_write(id, tx.user_id, quoting) }
  claim if succeeds { @has_new_message(old self, id, text, quoting) }

  var conversation = @as_member(tx, id)
  if quoting is some(quoted) {
    wording = @entry_for(tx.user_id, (id, quoted))
    if wording?.is_wording() != true {
      fail calls.invalid("You can only quote a message that you can see.")
    }

    if wording?.is_taken_back == true {
      fail calls.invalid("The message that you quoted was taken back, so your reply wasn't sent.")
    }
  }

  position = @record(tx, id, edit conversation, :wrote(quoting))
  @texts.insert((id, position), Private(id, text))
  @conversations.put(id, conversation)
}

// Adds people to `present`, and returns those who weren't there. Someone who is coming back keeps
// their read position.
fn State.admit(edit self, id: Str, edit present: List<Text>, person_ids: [Text]) -> List<Text> {
  claim if (old present).size + person_ids.count(it => not (old present).has(it)) <= max_people {
    succeeds
  }

  var newcomers = List<Text>()
  for done, person_id in person_ids {
    invariant every i in 0..done { present.has(person_ids[i]) }
    invariant present == old present + newcomers
    invariant newcomers.is_empty() or present.size <= max_people
    invariant newcomers.size <= person_ids[..done].count(it => not (old present).has(it))
    invariant every newcomer in newcomers { person_ids.has(newcomer) }
    invariant every newcomer in newcomers {
      not (old present).has(newcomer) and @memberships.row((id, newcomer)) is not none
    }

    invariant every key: (Text, Text) {
      @memberships.row(key) == old @memberships.row(key)
        or (key.0 == id
          and old @memberships.row(key) is none
          and @memberships.row(key) == Membership {})
    }

    if present.has(person_id) { continue }
    if present.size >= max_people {
      fail calls.invalid("A conversation can have up to {max_people} people.")
    }

    present.push(person_id)
    newcomers.push(person_id)
    if not @memberships.has((id, person_id)) { @memberships.insert((id, person_id), Membership {}) }
  }

  present.sort()  // An order of arrival would tell a newcomer who had left and come back.
  newcomers
}

fn State.see_out(edit self, tx: Tx, id: Str, take conversation: Conversation, person_id: Str) {
  event: Event = if person_id == tx.user_id { :left } else { :removed(person_id) }
  _ = @record(tx, id, edit conversation, event)
  _ = @memberships.update((id, person_id), it => { it.parting_title = conversation.title })
  conversation.present = conversation.present.filter(other => other != person_id)
  @conversations.put(id, conversation)
}

// Adds an entry for the people who are in `conversation`, which the caller then has to save.
fn State.record(
  edit self,
  tx: Tx,
  id: Str,
  edit conversation: Conversation,
  event: Event,
) -> Position {
  @record_for(tx, id, edit conversation, copy conversation.present, event)
}

// The same, for just some of them.
fn State.record_for(
  edit self,
  tx: Tx,
  id: Str,
  edit conversation: Conversation,
  audience: List<Text>,
  event: Event,
) -> Position {
  is_for_everyone = conversation.present.all(it => audience.has(it))
  conversation.latest = next_position(conversation.latest, tx.now, is_for_everyone)
  entry = Entry { author_id: tx.user_id, at: tx.now, audience, event }
  @entries.insert((id, conversation.latest), entry)
  conversation.latest
}

// A line for everyone who is there takes the millisecond in which it was made, or else the next
// free one. A correction that some of them miss goes just before that, and so doesn't use it up.
// Otherwise they could tell from the next line's position that there had been one.
fn next_position(latest: Position, now: Moment, is_for_everyone: Bool) -> Position {
  claim result > latest

  free = max(now.ms(), latest / positions_per_ms + 1) * positions_per_ms
  if is_for_everyone { free } else { max(latest, free - positions_per_ms) + 1 }
}

// The next line for everyone goes where it would have anyway, unless the clock has just been set
// back, or there have been 99 such corrections in a row with no time between them.
pub proof fn missed_correction_leaves_no_trace(latest: Position, now: Moment, later: Moment) {
  require 0 <= latest and latest % positions_per_ms < 99 and now <= later
  claim next_position(next_position(latest, now, false), later, true)
    == next_position(latest, later, true)
}
