// Four people come, go, write and read at random. What the server then shows each of them is
// compared with a plain model, in which everyone who is present is handed their own copy of a note.
import server/scenarios { TestClient, move_clock, wait }
import ./account { joined }
import ./conversations { add, remove, started }
import ./history { lines_of, messages_in }
import ./main { play }
import ./messages { write }
import ./receipts { unread_count }

with scenarios

type Who = ann | bo | cy | di

// A number picks one of the notes so far, whether or not that person has seen it.
type Step = come_or_go(Who) | dismiss(Who) | say(Who) | quote(Who, u8) | catch_up(Who, u8)

data Note { position: Int, writer: Who, quoted: Int? }
data Letter { holder: Who, note: Int, is_read: Bool }

type Model {
  present: List<Who> = [:ann, :bo, :cy],
  notes: List<Note> = [],
  letters: List<Letter> = [],
}

fn Model.holds(self, who: Who, note: Int) -> Bool {
  @letters.any(it => it.holder == who and it.note == note)
}

// Ann is the host.
data Group { id: Text, clients: List<TestClient> }

fn Group.client(self, who: Who) -> TestClient { @clients[Int(who)] }

test "everyone is shown what the model says" (steps: [Step; 24]) {
  set_time_limit(5m)
  play(() => {
    clients = Who.all.map(who => joined(who.name))
    group = Group { id: started(clients[0], ["bo", "cy"]), clients }
    var model = Model {}
    for i, step in steps {
      take_step(group, edit model, step)
      if i % 8 == 7 {
        for who in Who.all { compare(group, model, who) }
      }
    }
  })
}

fn take_step(group: Group, edit model: Model, step: Step) {
  match step {
    :come_or_go(who) => come_or_go(group, edit model, who)
    :dismiss(who) => if model.present.has(:ann) and model.present.has(who) {
      remove(group.client(:ann), group.id, group.client(who))
      model.present.retain(it => it != who)
    }
    :say(who) => say(group, edit model, who, none)
    :quote(_, _) | :catch_up(_, _) if model.notes.is_empty() => {}
    :quote(who, pick) => say(group, edit model, who, Int(pick) % model.notes.size)
    :catch_up(who, pick) => catch_up(group, edit model, who, Int(pick) % model.notes.size)
  }
}

fn come_or_go(group: Group, edit model: Model, who: Who) {
  if model.present.has(who) {
    group.client(who).send(Server.conversations.leave(group.id))
    model.present.retain(it => it != who)
  } else if who is :ann {
    group.client(who).send(Server.conversations.rejoin(group.id))
    model.present.push(who)
  } else if model.present.has(:ann) {
    add(group.client(:ann), group.id, who.name)
    model.present.push(who)
  }
}

fn say(group: Group, edit model: Model, writer: Who, quoted: Int?) {
  (note, quoting) = (model.notes.size, quoted.map(it => model.notes[it].position))
  if not model.present.has(writer) or (quoted is some(other) and not model.holds(writer, other)) {
    expect write(group.client(writer), group.id, "Refused", quoting: quoting) fails e
      and e.kind is :forbidden | :not_found | :invalid
    return
  }

  position = write(group.client(writer), group.id, "{note}", quoting: quoting)
  model.notes.push(Note { position, writer, quoted })
  for holder in Who.all.filter(it => model.present.has(it)) {
    model.letters.push(Letter { holder, note, is_read: holder == writer })
  }
}

fn catch_up(group: Group, edit model: Model, who: Who, note: Int) {
  marking = Server.messages.mark_read(group.id, model.notes[note].position)
  if not model.holds(who, note) {
    expect group.client(who).send(marking) fails e and e.kind is :not_found | :invalid
    return
  }

  group.client(who).send(marking)
  for edit letter in model.letters {
    if letter.holder == who and letter.note <= note { letter.is_read = true }
  }
}

fn compare(group: Group, model: Model, who: Who) {
  (client, letters) = (group.client(who), model.letters.filter(it => it.holder == who))
  if client.send(Server.inbox.list()).summaries.is_empty() {
    expect letters.is_empty() and not model.present.has(who)
    return
  }

  expect unread_count(client) == letters.count(it => not it.is_read)
  shown = messages_in(lines_of(client, group.id))
  expect shown.map(it => it.text) == letters.map(it => "{it.note}")
  for i, message in shown { compare_message(model, who, letters[i].note, message) }
}

fn compare_message(model: Model, who: Who, note: Int, shown: history.Message) {
  match model.notes[note].quoted {
    none => expect shown.quote is none
    some(quoted) if model.holds(who, quoted) =>
      expect shown.quote is some(:shown(excerpt)) and excerpt.text == "{quoted}"
    some(_) => expect shown.quote is some(:hidden)
  }

  sent = model.letters.filter(it => it.note == note and it.holder != model.notes[note].writer)
  expect shown.receipt.read_by.map(it => it.name) == holders(sent.filter(it => it.is_read))
  expect shown.receipt.waiting_for.map(it => it.name) == holders(sent.filter(it => not it.is_read))
  expect shown.receipt.is_read_by_all == sent.all(it => it.is_read)
}

fn holders(letters: [Letter]) -> List<Text> { letters.map(it => Text(it.holder.name)) }

test "the list is in order of the last thing that its reader saw" {
  play(() => {
    (ann, bo) = (joined("ann"), joined("bo"))
    first = started(ann, ["bo"], "First")
    remove(ann, first, bo)
    wait(1s)
    _ = started(ann, ["bo"], "Second")
    wait(1s)
    _ = write(ann, first, "News")
    expect ann.send(Server.inbox.list()).summaries.map(it => it.title) == ["First", "Second"]
    expect bo.send(Server.inbox.list()).summaries.map(it => it.title) == ["Second", "First"]
  })
}

test "a conversation doesn't stay at the top because the clock was once fast" {
  play(() => {
    ann = joined("ann")
    (first, second) = (started(ann, [], "First"), started(ann, [], "Second"))
    move_clock(5h)
    _ = write(ann, first, "While it was fast")
    move_clock(-5h)
    _ = write(ann, first, "After it was put right")
    wait(1m)
    _ = write(ann, second, "Newest")
    expect ann.send(Server.inbox.list()).summaries.map(it => it.title) == ["Second", "First"]
  })
}
