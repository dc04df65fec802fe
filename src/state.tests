// These tests break each rule in `State.rules` and `State.invariants` on purpose. The mutations
// never do, so nothing else would notice if a rule were weakened or removed.

// Ann hosts a trip. She wrote at 10, before Bo was in it, and at 20 and 30. He has read up to 20.
fn sample_state() -> State {
  var db = State {}
  db.conversations.insert("trip", Conversation {
    title: "Trip",
    host_id: "ann",
    present: ["ann", "bo"],
  })

  force_entry(edit db, 10, "ann", ["ann"])
  for position in [20, 30] { force_entry(edit db, position, "ann", ["ann", "bo"]) }
  force_read(edit db, "ann", 0)
  force_read(edit db, "bo", 20)
  db
}

fn force_entry(
  edit db: State,
  position: Position,
  author_id: Str,
  audience: List<Text>,
  event: Event = :wrote(none),
) {
  db.entries.put(("trip", position), Entry { author_id, at: Moment.epoch(), audience, event })
  if event is :wrote(_) | :corrected(_) {
    db.texts.put(("trip", position), Private("trip", "Hello"))
  }

  _ = db.conversations.update("trip", trip => { trip.latest = max(trip.latest, position) })
}

fn force_present(edit db: State, present: List<Text>) {
  for person_id in db.conversations.get("trip")?.present else [] {
    if not present.has(person_id) { force_parting_title(edit db, person_id, "Trip") }
  }

  _ = db.conversations.update("trip", trip => { trip.present = present })
  for person_id in present {
    if not db.memberships.has(("trip", person_id)) { force_read(edit db, person_id, 0) }
  }
}

fn force_parting_title(edit db: State, person_id: Str, title: Title?) {
  _ = db.memberships.update(("trip", person_id), it => { it.parting_title = title })
}

fn force_read(edit db: State, person_id: Str, read_through: Position) {
  db.memberships.put(("trip", person_id), Membership { read_through })
}

// Returns the name of the rule that stops `user_id` from making this edit, if one does.
fn broken_rule(user_id: Str, role: Int = 0, make_edit: fn(edit State)) -> Text? {
  broken_rule_from(sample_state(), user_id, role, make_edit)
}

fn broken_rule_from(
  before: State,
  user_id: Str,
  role: Int = 0,
  make_edit: fn(edit State),
) -> Text? {
  var after = copy before, tx = saved_state.fake_tx(user_id, Moment.epoch(), role)
  make_edit(edit after)
  saved_state.run_rules(before, after, edit tx)
  tx.broken_rule.map(rule => "{rule.text()}")
}

test "only staff can set someone else's name" {
  ann = Profile { name: "Ann", email: "ann@example.com" }
  expect broken_rule("ann", db => db.profiles.put("ann", ann)) is none
  expect broken_rule("bo", db => db.profiles.put("ann", ann)) is not none
  expect broken_rule("bo", Role.staff.rank(), db => db.profiles.put("ann", ann)) is none
}

test "only the host adds or removes other people, and the host never changes" {
  rule = "only the host adds or removes other people"
  for (user_id, expected) in [("ann", none), ("bo", some(rule))] {
    expect expected == broken_rule(user_id, db => {
      force_present(edit db, ["ann", "bo", "cy"])
      force_entry(edit db, 40, user_id, ["ann", "bo", "cy"], :added(["cy"]))
    })
  }

  expect broken_rule("bo", db => force_present(edit db, ["bo"])) == rule
  expect rule == broken_rule("bo", db => {
    _ = db.conversations.update("trip", trip => { trip.title = "Mine" })
  })

  expect broken_rule("ann", db => db.conversations.remove("trip")) == rule
  expect rule == broken_rule(each("ann", "bo"), db => {
    _ = db.conversations.update("trip", trip => { trip.host_id = "bo" })
  })
}

test "anyone can leave, but not without a line in the history" {
  expect broken_rule("bo", db => force_present(edit db, ["ann"]))
    == "nobody comes or goes without a line in the history"
  expect broken_rule("bo", db => {
    force_present(edit db, ["ann"])
    force_entry(edit db, 40, "bo", ["ann", "bo"], :left)
  }) is none
}

// Returns the rule that stops Ann from leaving just these people in the trip, under this line.
fn broken_by_line(event: Event, present: List<Text>, title: Title = "Trip") -> Text? {
  audience: List<Text> = if event is :removed(_) | :left { ["ann", "bo"] } else { present }
  broken_rule("ann", db => {
    _ = db.conversations.update("trip", trip => { trip.title = title })
    force_present(edit db, present)
    force_entry(edit db, 40, "ann", audience, event)
  })
}

test "a line names just those who came" {
  rule = "a line says just what changed"
  expect broken_by_line(:added(["cy"]), ["ann", "bo", "cy"]) is none
  expect broken_by_line(:added(["cy"]), ["ann", "cy"]) == rule
  expect broken_by_line(:added(["cy"]), ["ann", "bo", "cy", "di"]) == rule
  expect broken_by_line(:added(["cy", "di"]), ["ann", "bo", "cy"]) == rule
  expect broken_by_line(:added(["bo", "cy"]), ["ann", "bo", "cy"]) == rule
  expect broken_by_line(:added([]), ["ann", "bo"]) == rule
  expect broken_by_line(:started, ["ann", "cy"]) == rule
}

test "a line names just the one who went" {
  rule = "a line says just what changed"
  expect broken_by_line(:removed("bo"), ["ann"]) is none
  expect broken_by_line(:removed("bo"), []) == rule
  expect broken_by_line(:removed("bo"), ["ann", "cy"]) == rule
  expect broken_by_line(:removed(each("bo", "cy")), ["ann", "bo"]) == rule
  expect broken_by_line(:removed("ann"), ["bo"]) == rule
  expect broken_by_line(:left, ["bo"]) is none
  expect broken_by_line(:left, ["ann"]) == rule
}

test "a new name has a line that gives it" {
  rule = "a line says just what changed"
  expect broken_by_line(:renamed("Lake"), ["ann", "bo"], "Lake") is none
  expect broken_by_line(:renamed("Sea"), ["ann", "bo"], "Lake") == rule
  expect broken_by_line(:wrote(none), ["ann", "bo"], "Lake") == rule
}

test "nobody is added while the host is out" {
  var before = sample_state()
  force_present(edit before, ["bo"])
  force_entry(edit before, 40, "ann", ["ann", "bo"], :left)
  expect broken_rule_from(before, "ann", db => {
    force_present(edit db, ["ann", "bo"])
    force_entry(edit db, 50, "ann", ["ann", "bo"], :added(["ann"]))
  }) is none

  expect broken_rule_from(before, "ann", db => {
    force_present(edit db, ["ann", "bo", "cy"])
    force_entry(edit db, 50, "ann", ["ann", "bo", "cy"], :added(["ann", "cy"]))
  }) == "nobody is added while the host is out"
}

test "the order of people doesn't show who came last" {
  expect broken_by_line(:added(["al"]), ["al", "ann", "bo"]) is none
  expect broken_by_line(:added(["al"]), ["ann", "bo", "al"])
    == "the order of people doesn't show who came last"
}

test "someone who goes keeps the name that they last saw" {
  rule = "someone who goes keeps the name that they last saw"
  wrong_title: Title? = each(none, "Lake")
  expect rule == broken_rule("bo", db => {
    force_present(edit db, ["ann"])
    force_entry(edit db, 40, "bo", ["ann", "bo"], :left)
    force_parting_title(edit db, "bo", wrong_title)
  })

  var renamed = sample_state()
  force_present(edit renamed, ["ann"])
  _ = renamed.conversations.update("trip", trip => { trip.title = "Lake" })
  expect rule
    == broken_rule_from(renamed, "ann", db => force_parting_title(edit db, "bo", wrong_title))
}

test "history is never rewritten" {
  rule = "history is never rewritten"
  expect broken_rule("ann", db => force_entry(edit db, 10, "ann", ["ann", "bo"])) == rule
  expect broken_rule("ann", db => db.entries.remove(("trip", 10))) == rule
  expect broken_rule("ann", db => db.texts.put(("trip", each(20, 30, 40)), Private("trip", "Bye")))
    == rule

  var renamed = sample_state()
  force_entry(edit renamed, 40, "ann", ["ann", "bo"], :renamed("Trip"))
  expect broken_rule_from(renamed, "ann", db => db.texts.put(("trip", 40), Private("trip", "Bye")))
    == rule
}

test "what's new comes after all that's old" {
  expect broken_rule("ann", db => force_entry(edit db, 40, "ann", ["ann", "bo"])) is none
  expect broken_rule("ann", db => force_entry(edit db, 15, "ann", ["ann", "bo"]))
    == "what's new comes after all that's old"
}

test "a message is for just the people who are there" {
  rule = "a message is for just the people who are there"
  expect broken_rule("ann", db => force_entry(edit db, 40, "ann", ["ann"])) == rule
  expect broken_rule("ann", db => force_entry(edit db, 40, "ann", ["ann", "bo", "cy"])) == rule
}

test "only someone who is there writes, in their own name" {
  rule = "only someone who is there writes, in their own name"
  expect broken_rule("cy", db => force_entry(edit db, 40, "cy", ["ann", "bo"])) == rule
  expect broken_rule("bo", db => force_entry(edit db, 40, "ann", ["ann", "bo"])) == rule
}

test "nobody quotes a message that they can't see" {
  expect broken_rule("bo", db => force_entry(edit db, 40, "bo", ["ann", "bo"], :wrote(20))) is none
  expect broken_rule(
    "bo",
    db => force_entry(edit db, 40, "bo", ["ann", "bo"], :wrote(each(10, 15))),
  ) == "nobody quotes a message that they can't see"

  var before = sample_state()
  force_entry(edit before, 35, "ann", ["ann"], :corrected(30))
  for (user_id, expected) in [
    ("ann", none),
    ("bo", some("nobody quotes a message that they can't see")),
  ] {
    expect expected == broken_rule_from(
      before,
      user_id,
      db => force_entry(edit db, 40, user_id, ["ann", "bo"], :wrote(35)),
    )
  }
}

test "a correction is for just those who were there for its message and are there now" {
  rule = "a message is for just the people who are there"
  var before = sample_state()
  expect broken_by_correction(before, "ann", 20, ["ann", "bo"]) is none
  expect broken_by_correction(before, "ann", 20, ["ann"]) == rule
  expect broken_by_correction(before, "ann", 10, ["ann"]) is none
  expect broken_by_correction(before, "ann", 10, ["ann", "bo"]) == rule
  expect broken_by_correction(before, "ann", 15, ["ann", "bo"]) == rule

  force_present(edit before, ["ann"])
  expect broken_by_correction(before, "ann", 20, ["ann"]) is none
  expect broken_by_correction(before, "ann", 20, ["ann", "bo"]) == rule
}

test "only its writer corrects a message" {
  rule = "only its writer corrects a message"
  var before = sample_state()
  force_entry(edit before, 35, "ann", ["ann", "bo"], each(:corrected(30), :renamed("Trip")))
  expect broken_by_correction(before, "bo", 20, ["ann", "bo"]) == rule
  expect broken_by_correction(before, "ann", 35, ["ann", "bo"]) == rule
}

fn broken_by_correction(
  before: State,
  user_id: Str,
  message: Position,
  audience: List<Text>,
) -> Text? {
  broken_rule_from(
    before,
    user_id,
    db => force_entry(edit db, 40, user_id, audience, :corrected(message)),
  )
}

fn force_mark(edit db: State, position: Position, is_taken_back: Bool) {
  _ = db.entries.update(("trip", position), it => { it.is_taken_back = is_taken_back })
}

fn force_take_back(edit db: State, positions: [Position]) {
  for position in positions {
    force_mark(edit db, position, true)
    db.texts.remove(("trip", position))
  }
}

test "only its writer takes a message back, with all its corrections" {
  var before = sample_state()
  force_entry(edit before, 33, "ann", ["ann", "bo"], :renamed("Trip"))
  force_entry(edit before, 35, "ann", ["ann", "bo"], :corrected(30))
  expect broken_rule_from(before, "ann", db => force_take_back(edit db, [30, 35])) is none
  expect broken_rule_from(before, "ann", db => force_take_back(edit db, [30]))
    == "a message is taken back with all its corrections"

  rule = "only its writer takes a message back"
  expect broken_rule_from(before, "bo", Role.admin.rank(), db => force_take_back(edit db, [30, 35]))
    == rule
  expect broken_rule_from(before, "ann", db => force_take_back(edit db, [each(33, 35)])) == rule
}

test "what's taken back stays so, and can't be corrected or quoted" {
  var before = sample_state()
  force_take_back(edit before, [30])
  rule = "history is never rewritten"
  expect broken_rule_from(before, "ann", db => force_mark(edit db, 30, false)) == rule
  expect broken_rule_from(before, "ann", db => db.texts.put(("trip", 30), Private("trip", "Hello")))
    == rule
  expect broken_rule("ann", db => db.texts.remove(("trip", 30))) == rule
  expect rule == broken_rule("ann", db => {
    force_entry(edit db, 10, "ann", ["ann", "bo"])
    force_take_back(edit db, [10])
  })

  expect broken_by_correction(before, "ann", 30, ["ann", "bo"])
    == "only its writer corrects a message"
  expect broken_rule_from(
    before,
    "bo",
    db => force_entry(edit db, 40, "bo", ["ann", "bo"], :wrote(30)),
  ) == "nobody quotes a message that they can't see"
}

test "a read position never moves backward" {
  rule = "a read position never moves backward"
  expect broken_rule("bo", db => force_read(edit db, "bo", each(0, 10))) == rule
  expect broken_rule("ann", db => db.memberships.remove(("trip", "bo"))) == rule
}

test "only you move your read position, to what you can see" {
  rule = "only you move your read position, to what you can see"
  expect broken_rule("bo", db => force_read(edit db, "bo", 30)) is none
  expect broken_rule("ann", db => force_read(edit db, "bo", 30)) == rule
  expect broken_rule("bo", db => force_read(edit db, "bo", 31)) == rule
  expect broken_rule("cy", db => force_read(edit db, "cy", 30)) == rule
}

test "nobody is brought in by someone whom they've blocked" {
  rule = "nobody is brought in by someone whom they've blocked"
  (block, expected) = each(
    (("cy", "ann"), some(rule)),
    (("cy", "bo"), none),
    (("ann", "cy"), none),
    (("bo", "ann"), none),
  )
  var before = sample_state()
  before.blocks.put(block, Block {})
  expect expected == broken_rule_from(before, "ann", db => {
    force_present(edit db, ["ann", "bo", "cy"])
    force_entry(edit db, 40, "ann", ["ann", "bo", "cy"], :added(["cy"]))
  })

  before.conversations.remove("trip")
  before.entries.clear()
  expect expected == broken_rule_from(before, "ann", db => {
    db.conversations.insert("trip", Conversation { title: "Trip", host_id: "ann", present: [] })
    force_present(edit db, ["ann", "cy"])
    force_entry(edit db, 40, "ann", ["ann", "cy"], :started)
  })
}

test "only you change your blocks, and can't block yourself" {
  rule = "only you change your blocks, and can't block yourself"
  expect broken_rule("bo", db => db.blocks.put(("bo", "ann"), Block {})) is none
  expect broken_rule("ann", db => db.blocks.put(("bo", "ann"), Block {})) == rule
  expect broken_rule("bo", db => db.blocks.put(("bo", "bo"), Block {})) == rule

  var before = sample_state()
  before.blocks.put(("bo", "ann"), Block {})
  expect broken_rule_from(before, "bo", db => db.blocks.remove(("bo", "ann"))) is none
  expect broken_rule_from(before, "ann", Role.admin.rank(), db => db.blocks.remove(("bo", "ann")))
    == rule
}

// A change can't break the same rule for the host or an audience without breaking this one first.
// If those two were weakened, the proof that saved rows are valid would fail.
test "everyone who is present has a membership" {
  expect broken_rule("ann", db => {
    force_present(edit db, ["ann", "bo", "cy"])
    force_entry(edit db, 40, "ann", ["ann", "bo", "cy"], :added(["cy"]))
    db.memberships.remove(("trip", "cy"))
  }) == "everyone who is present has a membership"
}

test "a membership's conversation exists" {
  expect broken_rule("ann", db => db.memberships.put(("lake", "ann"), Membership {}))
    == "a membership's conversation exists"
}

test "every message has its words until it's taken back" {
  rule = "every message has its words until it's taken back"
  expect broken_rule("ann", db => force_mark(edit db, 20, true)) == rule
  expect rule == broken_rule("ann", db => {
    force_entry(edit db, 40, "ann", ["ann", "bo"], each(:wrote(none), :corrected(30)))
    db.texts.remove(("trip", 40))
  })

  expect rule == broken_rule("ann", db => {
    force_entry(edit db, 40, "ann", ["ann", "bo"])
    db.texts.put(("trip", 40), Private("lake", "Hello"))
  })
}

test "a conversation has room for 20 people at a time" {
  var db = sample_state()
  tx = saved_state.fake_tx("ann", Moment.epoch())
  db.add_people(tx, "trip", List.filled_by(18, i => "guest {i}"))
  expect db.add_people(tx, "trip", ["cy"]) fails e
    and e.message == "A conversation can have up to 20 people."
  db.remove_person(tx, "trip", "bo")
  db.add_people(tx, "trip", ["cy"])
}

type Who = ann | bo
type Place = trip | trip_2  // One id begins with the other, so a walk could mix them up.
type Act = come | go | say | quote(u8) | catch_up(u8) | correct(u8) | take_back(u8)
data Move { who: Who, place: Place, act: Act }

// The clock stands still, as if it had been set back, so both conversations use the same positions.
test "counts, pages, replies and people are what a look at every entry gives" (
  moves: [Move; 60],
  limit: u8,
) {
  var db = State {}
  for place in Place.all {
    db.conversations.insert(place.name, Conversation {
      title: "Trip",
      host_id: "host",
      present: ["host"],
    })

    db.memberships.insert((place.name, "host"), Membership {})
    db.add_people(saved_state.fake_tx("host", Moment.epoch()), place.name, ["ann", "bo"])
  }

  for number, move in moves {
    viewer = Viewer { user_id: move.who.name, conversation_id: move.place.name }
    make_move(edit db, viewer, move.act)
    compare_with_scan(db, viewer, number / 4 * positions_per_ms, limit % 4)
    compare_replies(db, viewer, limit % 4)
  }
}

fn compare_with_scan(db: State, viewer: Viewer, middle: Position, limit: Int) {
  (id, user_id) = (viewer.conversation_id, viewer.user_id)
  read_through = db.memberships.get((id, user_id))?.read_through else panic("they were added")
  var earlier = List<Position>(), later = List<Position>(), unread = List<Position>()
  var last_met = List<Text>(), latest = 0
  for (key, entry) in db.entries.all().to_list() {
    if key.0 != id or not entry.audience.has(user_id) { continue }
    latest = key.1
    last_met = entry.audience.filter(it => it != user_id)
    if key.1 < middle { earlier.push(key.1) } else { later.push(key.1) }
    has_words = db.texts.has(key)
    if has_words and entry.author_id != user_id and key.1 > read_through { unread.push(key.1) }
  }

  expect db.unread_count(viewer) == unread.size
  expect db.conversation(viewer).latest == latest
  expect db.first_unread(viewer) == unread.first()
  expect db.positions_from(viewer, middle, limit) == later[..min(limit, later.size)]
  expect db.positions_before(viewer, middle, limit) == earlier[max(earlier.size - limit, 0)..]
  if db.conversations.get(id) is some(current) and not current.present.has(user_id) {
    expect db.conversation(viewer).present == last_met
  }
}

fn compare_replies(db: State, viewer: Viewer, limit: u8) {
  in_conversation = db.entries.all().under(viewer.conversation_id).to_list()
  held = in_conversation.filter(it => it.1.audience.has(viewer.user_id) and db.texts.has(it.0))
  for ((_, message), entry) in in_conversation {
    if entry.event is not :wrote(_) or not entry.audience.has(viewer.user_id) { continue }

    wordings = held.filter(it => it.0.1 == message or it.1.event == Event.corrected(message))
    replies = held.filter(it => wordings.any(wording => it.1.event == Event.wrote(wording.0.1)))
    expect db.reply_count(viewer, message) == replies.size
    expect db.last_replies(viewer, message, limit)
      == replies[max(replies.size - limit, 0)..].map(it => it.0.1)
  }
}

fn make_move(edit db: State, viewer: Viewer, act: Act) {
  (id, own) = (viewer.conversation_id, saved_state.fake_tx(viewer.user_id, Moment.epoch()))
  hosts = saved_state.fake_tx("host", Moment.epoch())
  is_present = db.conversation(viewer).present.has(viewer.user_id)
  match act {
    :come => if not is_present { db.add_people(hosts, id, [viewer.user_id]) }
    :go => if is_present { db.leave(own, id) }
    :say => if is_present {
      db.write(own, id, "Hello", none)
    } else {
      db.write(hosts, id, "Missed", none)
    }
    :quote(pick) => {
      // The host is there for everything, so the viewer may have missed either end of this.
      wordings = db.texts.all().under(id).keys()
      if not wordings.is_empty() {
        db.write(hosts, id, "Yes", wordings[Int(pick) % wordings.size].1)
      }
    }
    :catch_up(pick) => {
      seen = db.positions_before(viewer, none, 100)
      db.mark_read(own, id, seen[Int(pick) % seen.size])
    }
    :correct(pick) | :take_back(pick) => {
      messages = db.entries.all().under(id).to_list().filter(it => it.1.event is :wrote(_))
      if messages.is_empty() { return }

      ((_, position), message) = messages[Int(pick) % messages.size]
      writers = saved_state.fake_tx(message.author_id, Moment.epoch())
      if act is :take_back(_) { return db.take_back(writers, id, position) }
      db.correct(writers, id, position, "Wording {pick}") catch refusal {
        expect refusal.kind is :forbidden | :invalid
      }
    }
  }
}

// Each step adds those whose bits are set, if any of them is out, and otherwise sees the first out.
test "the people whom someone has met are all who were there for any line that they saw" (
  steps: [u8; 16],
) {
  var db = State {}
  (hosts, guests) = (saved_state.fake_tx("host", Moment.epoch()), ["ann", "bo", "cy", "zed"])
  for place in Place.all { db.start(hosts, place.name, "Trip", ["ann"]) }
  for step in steps {
    id = Place.all[step / 16 % 2].name
    present = db.conversations.get(id)?.present else panic("it was started")
    chosen = List.filled_by(4, i => i).filter(i => (step >> i) % 2 == 1).map(i => Text(guests[i]))
    if chosen.any(it => not present.has(it)) {
      db.add_people(hosts, id, chosen)
    } else if chosen.first() is some(leaver) {
      db.remove_person(hosts, id, leaver)
    }

    db.write(hosts, id, "Hello", none)
  }

  for (id, user_id) in db.memberships.all().keys() {
    seen = db.entries.all().under(id).values().filter(it => it.audience.has(user_id))
    met = seen.flat_map(it => it.audience)
    expect db.people_met(Viewer { user_id, conversation_id: id })
      == ["ann", "bo", "cy", "host", "zed"]
        .filter(it => it != user_id and met.has(it))
        .map(it => Text(it))
  }
}
