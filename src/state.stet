// What the server saves. Rows are held in memory, and each change is synced to a log on disk before
// the reply is sent. Only this module's parts can reach the tables that conversations are in.
part access
part blocking
part changes
part correcting
part meetings
part paging
part reading
part replies
part rules
part wordings

import calls { CallError, Edit }
import server/backend { User }
import server/members
import server/private_rows { Private }
import server/saved_state { Tx }
import server/store
import ./roles { Role }

// A form shows the message that follows each `where`.
pub type UserName = Text
  where not it.is_blank() and it.char_count() <= 100, "Enter a name of up to 100 characters."

pub type Title = Text
  where not it.is_blank() and it.char_count() <= 60, "Enter a name of up to 60 characters."

pub type MessageText = Text
  where not it.is_blank() and it.char_count() <= 4_000, "Write a message of up to 4,000 characters."

pub data Profile { name: UserName, email: Text }

// An entry's place in its conversation, which goes by the clock (see `next_position`). With 1, 2, 3
// and so on, someone who had been away could count the messages that they missed.
pub type Position = Int

type EntryKey = (Text, Position)  // a conversation's id, and a position in it

// The host is whoever started it. `present` has the ids of the people who are in it now, and
// `latest` is the position of its newest entry.
pub data Conversation { title: Title, host_id: Text, present: List<Text>, latest: Position = 0 }

// Everyone who has ever been in a conversation has one of these. `parting_title` is its name when
// they last left, since a new name could tell them what they're missing.
pub data Membership { read_through: Position = 0, parting_title: Title? = none }

data MembershipIndexes { person: store.Index<Text> }

MembershipIndexes is store.Indexes<(Text, Text), Membership> {
  fn add_keys(edit self, key: (Text, Text), _membership: Membership) { @person.add(key.1) }
}

// `quoting` is the position of the wording that's quoted, which may be a correction's.
pub type Event =
  | wrote(quoting: Position?)
  | started
  | renamed(Title)
  | added(List<Text>)
  | removed(Text)
  | left
  | corrected(message: Position)

// One line of a history. `audience` has the ids of everyone who was there when it happened. That
// alone decides who may see it, and who has to read it, however they come and go afterward.
// Taking a message back marks it and its corrections, and nothing else ever changes an entry.
pub data Entry {
  author_id: Text,
  at: Moment,
  audience: List<Text>,
  event: Event,
  is_taken_back: Bool = false,
}

// A message and each of its corrections is a *wording* of it, and has words at its own position.
pub fn Entry.is_wording(self) -> Bool { @event is :wrote(_) | :corrected(_) }

// The message that this is a wording of, given this entry's position.
pub fn Entry.message(self, position: Position) -> Position? {
  match @event {
    :wrote(_) => position
    :corrected(message) => message
    else => none
  }
}

spec fn Entry.is_message_to(self, person_id: Str) -> Bool {
  @event is :wrote(_) | :corrected(_)
    and @audience.has(person_id)
    and @author_id != person_id
    and not @is_taken_back
}

spec fn Entry.is_reply_for(self, person_id: Str, wording: Position) -> Bool {
  @event == Event.wrote(wording) and @audience.has(person_id) and not @is_taken_back
}

// Any two people who have been in a conversation together were both there for such a line.
spec fn Entry.is_meeting_of(self, person_id: Str, other_id: Str) -> Bool {
  @audience.has(person_id) and @audience.has(other_id) and match @event {
    :started => true
    :added(ids) => ids.has(person_id) or ids.has(other_id)
    else => false
  }
}

// `seen_by` finds a person's own history, and `sent_to` just the wordings that they have to read.
// `meetings` finds the lines at which two people met, without a walk through the history.
// `replies` has a key for each reader, so that theirs are counted without visiting any.
data EntryIndexes {
  seen_by: store.Index<Text>,
  sent_to: store.Index<Text>,
  meetings: store.Index<(Text, Text, Text)>,     // a conversation's id, and two user ids in order
  corrections: store.Index<EntryKey>,            // the message that's corrected
  replies: store.Index<(Text, Position, Text)>,  // the wording that's quoted, and a user id
}

EntryIndexes is store.Indexes<EntryKey, Entry> {
  fn add_keys(edit self, key: EntryKey, entry: Entry) {
    claim every id: Text {
      @seen_by.has(id) == (old @seen_by.has(id) or entry.audience.has(id))
    }

    claim every id: Text {
      @sent_to.has(id) == (old @sent_to.has(id) or entry.is_message_to(id))
    }

    claim every pair: (Text, Text, Text) {
      @meetings.has(pair)
        == (old @meetings.has(pair)
          or (pair.0 == key.0 and pair.1 < pair.2 and entry.is_meeting_of(pair.1, pair.2)))
    }

    claim every message: EntryKey {
      @corrections.has(message)
        == (old @corrections.has(message)
          or (message.0 == key.0 and entry.event == Event.corrected(message.1)))
    }

    claim every it: (Text, Position, Text) {
      @replies.has(it)
        == (old @replies.has(it) or (it.0 == key.0 and entry.is_reply_for(it.2, it.1)))
    }

    if entry.event is :corrected(message) { @corrections.add((key.0, message)) }
    for person_id in entry.audience {
      @seen_by.add(person_id)
      if entry.is_wording() and not entry.is_taken_back and person_id != entry.author_id {
        @sent_to.add(person_id)
      }
    }

    if entry.event is :wrote(some(wording)) and not entry.is_taken_back {
      for person_id in entry.audience { @replies.add((key.0, wording, person_id)) }
    }

    pairs = entry.pairs_who_meet()
    for done, pair in pairs {
      invariant every it: (Text, Text, Text) {
        @meetings.has(it)
          == (old @meetings.has(it) or (it.0 == key.0 and pairs[..done].has((it.1, it.2))))
      }

      @meetings.add((key.0, pair.0, pair.1))
    }
  }
}

fn Entry.pairs_who_meet(self) -> List<(Text, Text)> {
  claim every pair: (Text, Text) {
    result.has(pair) == (pair.0 < pair.1 and @is_meeting_of(pair.0, pair.1))
  }

  newcomers = match @event {
    :started => @audience
    :added(ids) => ids
    else => return []
  }

  @audience.flat_map(first => {
    met = @audience.filter(it => first < it and (newcomers.has(first) or newcomers.has(it)))
    met.map(second => (first, second))
  })
}

data Block {}

pub type State {
  pub profiles: store.Table<Text, Profile> = store.Table(),        // by user id
  conversations: store.Table<Text, Conversation> = store.Table(),  // by id

  // By conversation and user id.
  memberships: store.Table<(Text, Text), Membership, store.InMemory, MembershipIndexes> =
    store.Table(),

  // A message's words are kept apart from its entry, so that code
  // which counts or lists entries has no way to show them.
  entries: store.Table<EntryKey, Entry, store.InMemory, EntryIndexes> = store.Table(),
  texts: store.Table<EntryKey, Private<MessageText>> = store.Table(),

  // By the id of whoever made the block, and the id of the host whom they blocked.
  blocks: store.Table<(Text, Text), Block> = store.Table(),
}

pub State is store.Tables

pub const database = saved_state.Database<State>.new()

// Users sign in with an email address that they've shown is theirs. Their session is in a cookie.
pub const store_options: saved_state.Options = saved_state.Options {
  members: members.Options {
    token_transport: :cookie,
    names: :confirmed_emails,
    top_role: Role.admin.rank(),  // so that an admin who leaves can be removed by another
  },
}

pub State is saved_state.Stored {
  keeps_members = true
  keeps_jobs = true
  staff_role = Role.staff.rank()  // The lowest rank for an export that takes `Staff`.

  // This runs after every change, and saves nothing if a rule is broken. Where a rule has a
  // `proved require`, no mutation can break it. Their helpers are in rules.stet.
  fn rules(before: State, after: State, edit tx: Tx) {
    // A new table won't compile until it's listed here.
    State { profiles, conversations, memberships, entries, texts, blocks } = after

    only_own_name =
      profiles.all_changes(before.profiles, (member_id, _, _) => member_id == tx.user_id)
    tx.guard_rule(
      "only staff can set someone else's name",
      only_own_name or tx.role >= Role.staff.rank(),
    )

    host_decides = conversations.all_changes(
      before.conversations,
      (_, was, now) => may_change(tx.user_id, was, now),
    )
    kept_host = tx.keeps_rule("only the host adds or removes other people", host_decides)
    proved require kept_host

    announced = conversations.all_changes(
      before.conversations,
      (id, _, _) => has_new_entry(before, after, id),
    )
    kept_announced = tx.keeps_rule("nobody comes or goes without a line in the history", announced)
    proved require kept_announced

    fixed = entries.all_changes(before.entries, (_, was, now) => is_new_or_taken_back(was, now))
      and texts.all_changes(before.texts, (key, was, now) => if was is none {
        entries.has(key) and not before.entries.has(key)
      } else {
        now is none and entries.get(key)?.is_taken_back == true
      })

    kept_fixed = tx.keeps_rule("history is never rewritten", fixed)
    proved require kept_fixed

    own_taking_back = entries.all_changes(
      before.entries,
      (key, was, now) => was is none or was == now or is_taken_back_by(after, tx.user_id, key),
    )
    kept_taking_back = tx.keeps_rule("only its writer takes a message back", own_taking_back)
    proved require kept_taking_back

    in_order = all_new_entries(before, after, (key, _) => is_at_end(before, after, key))
    kept_order = tx.keeps_rule("what's new comes after all that's old", in_order)
    proved require kept_order

    witnessed = all_new_entries(
      before,
      after,
      (key, entry) => is_for_those_present(before, after, key.0, entry),
    )
    kept_audience = tx.keeps_rule("a message is for just the people who are there", witnessed)
    proved require kept_audience

    signed = all_new_entries(
      before,
      after,
      (_, entry) => entry.author_id == tx.user_id and entry.audience.has(tx.user_id),
    )
    kept_signed = tx.keeps_rule("only someone who is there writes, in their own name", signed)
    proved require kept_signed

    truthful = conversations.all_changes(
      before.conversations,
      (id, was, now) => now is some(changed)
        and entries.get((id, changed.latest)) is some(line)
        and tells_what_changed(line, was, changed),
    )
    kept_truthful = tx.keeps_rule("a line says just what changed", truthful)
    proved require kept_truthful

    rejoins_alone = conversations.all_changes(
      before.conversations,
      (_, was, now) => has_no_newcomer_without_host(was, now),
    )
    kept_alone = tx.keeps_rule("nobody is added while the host is out", rejoins_alone)
    proved require kept_alone

    lined_up = all_new_entries(
      before,
      after,
      (_, entry) => entry.event is not :started | :added(_) or entry.audience.is_sorted(),
    )
    kept_lined_up = tx.keeps_rule("the order of people doesn't show who came last", lined_up)
    proved require kept_lined_up

    keeps_name = memberships.all_changes(
      before.memberships,
      (key, was, now) => is_title_seen(before, key, was, now),
    ) and all_new_entries(before, after, (key, entry) => saves_parting_title(after, key.0, entry))
    kept_name = tx.keeps_rule("someone who goes keeps the name that they last saw", keeps_name)
    proved require kept_name

    fair_quotes =
      all_new_entries(before, after, (key, entry) => quotes_what_was_seen(before, key.0, entry))
    kept_quotes = tx.keeps_rule("nobody quotes a message that they can't see", fair_quotes)
    proved require kept_quotes

    own_corrections =
      all_new_entries(before, after, (key, entry) => corrects_own_message(before, key.0, entry))
    kept_corrections = tx.keeps_rule("only its writer corrects a message", own_corrections)
    proved require kept_corrections

    forward = memberships.all_changes(
      before.memberships,
      (_, was, now) => now is some(moved) and moved.read_through >= (was?.read_through else 0),
    )
    kept_forward = tx.keeps_rule("a read position never moves backward", forward)
    proved require kept_forward

    own_reading = memberships.all_changes(
      before.memberships,
      (key, was, now) => is_own_reading(after, tx.user_id, key, was, now),
    )
    kept_reading =
      tx.keeps_rule("only you move your read position, to what you can see", own_reading)
    proved require kept_reading

    welcome = conversations.all_changes(
      before.conversations,
      (_, was, now) => brings_in_no_blocker(before, tx.user_id, was, now),
    )
    kept_welcome = tx.keeps_rule("nobody is brought in by someone whom they've blocked", welcome)
    proved require kept_welcome

    own_blocks = blocks.all_changes(
      before.blocks,
      (key, _, now) => key.0 == tx.user_id and (now is none or key.1 != tx.user_id),
    )
    kept_blocks = tx.keeps_rule("only you change your blocks, and can't block yourself", own_blocks)
    proved require kept_blocks
  }

  // This also runs on all the saved rows when a new release starts, with an empty `before`.
  fn invariants(before: State, after: State, edit checks: saved_state.Checks) {
    State { conversations, memberships, entries, texts, .. } = after

    enrolled = conversations.all_changes(
      before.conversations,
      (id, _, now) => now is some(changed) and are_enrolled(before, after, id, changed.present),
    )
    kept_enrolled = checks.keeps_rule("everyone who is present has a membership", enrolled)
    proved require kept_enrolled

    hosted = conversations.all_changes(
      before.conversations,
      (id, was, now) => now is some(changed)
        and (was?.host_id == changed.host_id or memberships.has((id, changed.host_id))),
    )
    kept_hosted = checks.keeps_rule("the host has a membership", hosted)
    proved require kept_hosted

    reachable = entries.all_changes(
      before.entries,
      (key, was, now) => now is some(entry)
        and (was?.audience == entry.audience or are_enrolled(before, after, key.0, entry.audience)),
    )
    kept_reachable = checks.keeps_rule("everyone in an audience has a membership", reachable)
    proved require kept_reachable

    anchored = memberships.all_changes(
      before.memberships,
      (key, was, now) => now is not none and (was is not none or conversations.has(key.0)),
    )
    kept_anchored = checks.keeps_rule("a membership's conversation exists", anchored)
    proved require kept_anchored

    worded = entries.all_changes(before.entries, (key, _, _) => has_words_if_due(after, key))
      and texts.all_changes(before.texts, (key, _, _) => has_words_if_due(after, key))
    kept_worded = checks.keeps_rule("every message has its words until it's taken back", worded)
    proved require kept_worded

    whole = entries.all_changes(
      before.entries,
      (key, _, now) => now is some(entry) and leaves_no_correction_behind(after, key, entry),
    )
    kept_whole = checks.keeps_rule("a message is taken back with all its corrections", whole)
    proved require kept_whole

    spec has_passed = before.is_valid()
      and is_one_change(before, after)
      and enrolled
      and hosted
      and reachable
      and anchored
      and worded
    prove if has_passed { after.hosts_and_guests_are_members() }
    prove if has_passed { after.audiences_are_members() }
    prove if has_passed { after.memberships_have_conversations() }
    prove if has_passed { after.messages_have_words() }
    proved require if before.is_valid() and checks.have_passed() { after.is_valid() }
  }
}
