// Four people come, go, write, correct, take back and read at random. What the server then shows
// each of them is compared with a plain model, in which everyone who gets a note is handed their
// own copy. A correction is a note too, and each note's words are its number.
import server/scenarios { TestClient }
import ./account { joined }
import ./conversations { add, remove, started }
import ./history { Content, Quote, lines_of, replies_of, wordings_of }
import ./inbox
import ./main { play }
import ./messages { reword, write }
import ./receipts { Receipt, unread_count }
import ./search

with scenarios

type Who = ann | bo | cy | di

// A number picks one of the notes so far, whether or not that person has seen it.
type Step =
  | come_or_go(Who)
  | dismiss(Who)
  | say(Who)
  | quote(Who, u8)
  | catch_up(Who, u8)
  | correct(u8)
  | take_back(u8)

// `first` is the note that began its message, which may be itself.
data Note { position: Int, writer: Who, first: Int, quoted: Int? = none }
data Letter { holder: Who, note: Int, is_read: Bool }

type Model {
  present: List<Who> = [:ann, :bo, :cy],
  notes: List<Note> = [],
  letters: List<Letter> = [],
  taken_back: List<Int> = [],  // first notes
}

fn Model.holds(self, who: Who, note: Int) -> Bool {
  @letters.any(it => it.holder == who and it.note == note)
}

fn Model.is_gone(self, note: Int) -> Bool { @taken_back.has(@notes[note].first) }

// The notes that this person holds of the same message as this one, oldest first.
fn Model.wordings(self, who: Who, note: Int) -> List<Int> {
  held = @letters.filter(it => it.holder == who).map(it => it.note)
  held.filter(it => @notes[it].first == @notes[note].first)
}

// The newest words that this person holds of each message of theirs that quotes one of these notes.
fn Model.replies(self, who: Who, notes: [Int]) -> List<Text> {
  held = @letters.filter(it => it.holder == who and not @is_gone(it.note)).map(it => it.note)
  quoting = held.filter(it => @notes[it].quoted is some(quoted) and notes.has(quoted))
  quoting.map(it => "{@wordings(who, it).last() else it}")
}

// Ann is the host.
data Group { id: Text, clients: List<TestClient> }

fn Group.client(self, who: Who) -> TestClient { @clients[Int(who)] }

test "everyone is shown what the model says" (steps: [Step; 40]) {
  set_time_limit(5m)
  play(() => {
    clients = Who.all.map(who => joined(who.name))
    group = Group { id: started(clients[0], ["bo", "cy"]), clients }
    var model = Model {}
    for i, step in steps {
      take_step(group, edit model, step)
      if i % 8 == 7 {
        for who in Who.all { compare(group, model, who) }
      }
    }
  })
}

fn take_step(group: Group, edit model: Model, step: Step) {
  match step {
    :come_or_go(who) => come_or_go(group, edit model, who)
    :dismiss(who) => if model.present.has(:ann) and model.present.has(who) {
      remove(group.client(:ann), group.id, group.client(who))
      model.present.retain(it => it != who)
    }
    :say(who) => say(group, edit model, who, none)
    _ if model.notes.is_empty() => {}
    :quote(who, pick) => say(group, edit model, who, Int(pick) % model.notes.size)
    :catch_up(who, pick) => catch_up(group, edit model, who, Int(pick) % model.notes.size)
    :correct(pick) => correct(group, edit model, model.notes[Int(pick) % model.notes.size].first)
    :take_back(pick) => {
      first = model.notes[Int(pick) % model.notes.size].first
      Note { position, writer, .. } = model.notes[first]
      group.client(writer).send(Server.messages.take_back(group.id, position))
      model.taken_back.push(first)
    }
  }
}

fn come_or_go(group: Group, edit model: Model, who: Who) {
  if model.present.has(who) {
    group.client(who).send(Server.conversations.leave(group.id))
    model.present.retain(it => it != who)
  } else if who is :ann {
    group.client(who).send(Server.conversations.rejoin(group.id))
    model.present.push(who)
  } else if model.present.has(:ann) {
    add(group.client(:ann), group.id, who.name)
    model.present.push(who)
  }
}

fn say(group: Group, edit model: Model, writer: Who, quoted: Int?) {
  (note, quoting) = (model.notes.size, quoted.map(it => model.notes[it].position))
  if not model.present.has(writer)
      or (quoted is some(other) and (not model.holds(writer, other) or model.is_gone(other))) {
    expect write(group.client(writer), group.id, "Refused", quoting: quoting) fails e
      and e.kind is :forbidden | :not_found | :invalid
    return
  }

  position = write(group.client(writer), group.id, "{note}", quoting: quoting)
  model.notes.push(Note { position, writer, first: note, quoted })
  for holder in Who.all.filter(it => model.present.has(it)) {
    model.letters.push(Letter { holder, note, is_read: holder == writer })
  }
}

fn correct(group: Group, edit model: Model, first: Int) {
  (note, writer, message) =
    (model.notes.size, model.notes[first].writer, model.notes[first].position)
  if not model.present.has(writer)
      or model.is_gone(first)
      or model.wordings(writer, first).size > 10 {
    expect reword(group.client(writer), group.id, message, "Refused") fails e
      and e.kind is :forbidden | :invalid
    return
  }

  position = reword(group.client(writer), group.id, message, "{note}")
  model.notes.push(Note { position, writer, first })
  for holder in Who.all.filter(it => model.present.has(it) and model.holds(it, first)) {
    model.letters.push(Letter { holder, note, is_read: holder == writer })
  }
}

fn catch_up(group: Group, edit model: Model, who: Who, note: Int) {
  marking = Server.messages.mark_read(group.id, model.notes[note].position)
  if not model.holds(who, note) {
    expect group.client(who).send(marking) fails e and e.kind is :not_found | :invalid
    return
  }

  group.client(who).send(marking)
  for edit letter in model.letters {
    if letter.holder == who and letter.note <= note { letter.is_read = true }
  }
}

fn compare(group: Group, model: Model, who: Who) {
  (client, letters) = (group.client(who), model.letters.filter(it => it.holder == who))
  if client.send(Server.inbox.list()).summaries.is_empty() {
    expect letters.is_empty() and not model.present.has(who)
    return
  }

  expect unread_count(client) == letters.count(it => not it.is_read and not model.is_gone(it.note))
  lines = lines_of(client, group.id)
  expect client.send(Server.inbox.list()).summaries[0].last_line == lines.last()
  shown = lines.filter(it => it.content is :message(_) | :taken_back | :corrected(_, _))
  expect shown.map(it => it.position) == letters.map(it => model.notes[it.note].position)
  for i, line in shown {
    compare_line(group, model, who, letters[i].note, line.content)
  }

  firsts =
    letters.map(it => it.note).filter(it => model.notes[it].first == it and not model.is_gone(it))
  newest = firsts.reversed().map(it => "{model.wordings(who, it).last() else it}")
  expect client.send(Server.search.find(group.id, "1")).newest_first.map(it => it.text)
    == newest.filter(it => it.contains("1"))
}

fn compare_line(group: Group, model: Model, who: Who, note: Int, content: Content) {
  Note { position, first, quoted, .. } = model.notes[note]
  if first != note {
    text: Text? = if model.is_gone(note) { none } else { "{note}" }
    expect content == Content.corrected(model.notes[first].position, text)
    return
  }

  wordings = if model.is_gone(note) { [] } else { model.wordings(who, note) }
  expect wordings_of(group.client(who), group.id, position) == wordings.map(it => "{it}")
  expect replies_of(group.client(who), group.id, position) == model.replies(who, wordings)
  newest = wordings.last() else {
    expect content is :taken_back
    return
  }

  :message(shown) = content else panic("a message isn't shown as one")
  expect shown.text == "{newest}" and shown.wording == model.notes[newest].position
  compare_quote(model, who, quoted, shown.quote)
  compare_receipt(model, who, note, newest, shown.receipt)
}

fn compare_quote(model: Model, who: Who, quoted: Int?, shown: Quote?) {
  match quoted {
    none => expect shown is none
    some(note) if not model.holds(who, note) => expect shown is some(:hidden)
    some(note) if model.is_gone(note) => expect shown is some(:taken_back)
    some(note) => expect shown is some(:shown(excerpt))
      and excerpt.text == "{note}"
      and excerpt.is_since_corrected == (model.wordings(who, note).last() != note)
  }
}

fn compare_receipt(model: Model, who: Who, note: Int, newest: Int, shown: Receipt) {
  sent = model.letters.filter(it => it.note == note and it.holder != model.notes[note].writer)

  // Each recipient's copy of the newest wording that the viewer holds too.
  shared = sent.filter_map(
    original => model.letters
      .last_where(it => it.holder == original.holder and model.wordings(who, note).has(it.note))
      .map(it => copy it)
  )
  expect shown.read_by.map(it => it.name) == holders(shared.filter(it => it.is_read))
  expect shown.waiting_for.map(it => it.name) == holders(shared.filter(it => not it.is_read))
  expect shown.missed_by.map(it => it.name) == holders(shared.filter(it => it.note != newest))
  expect shown.is_read_by_all == shared.all(it => it.is_read)
  if shown.is_read_by_all { expect sent.all(it => it.is_read) }
}

fn holders(letters: [Letter]) -> List<Text> { letters.map(it => Text(it.holder.name)) }
