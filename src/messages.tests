import server/scenarios { TestClient, kill, start, wait }
import ./account { joined }
import ./conversations { add, remove, started }
import ./history { lines_of, messages_in, texts_of, wordings_of }
import ./main { play }
import ./receipts { unread_count }
import ./inbox
import ./search

with scenarios

// Returns the message's position.
pub fn write(
  writer: TestClient,
  id: Str,
  text: MessageText,
  quoting: Position? = none,
) -> Position {
  writer.send(Server.messages.send(id, text, quoting, none))
  lines_of(writer, id).last()?.position else panic("it was just written")
}

// Writes "Note 1.", "Note 2." and so on.
pub fn write_notes(
  writer: TestClient,
  id: Str,
  first: Int,
  last: Int,
  quoting: Position? = none,
  word: Str = "Note",
) {
  for number in first..=last {
    writer.send(Server.messages.send(id, "{word} {number}.", quoting, none))
  }
}

// Returns the position of the message's newest wording.
pub fn reword(writer: TestClient, id: Str, message: Position, text: MessageText) -> Position {
  writer.send(Server.messages.correct(id, message, text))
  messages_in(writer.send(Server.history.page(id, message)).lines)[0].wording
}

test "only someone who is in the conversation can write in it" {
  play(() => {
    (ann, bo, mal) = (joined("ann"), joined("bo"), joined("mal"))
    id = started(ann, ["bo"])
    remove(ann, id, bo)
    expect write(bo, id, "Wait") fails e and e.message == "You're no longer in this conversation."
    expect write(mal, id, "Hello") fails e and e.kind is :not_found
    expect texts_of(ann, id).is_empty()
  })
}

test "quoting a missed message is refused just as quoting nothing is" {
  play(() => {
    (ann, bo) = (joined("ann"), joined("bo"))
    id = started(ann, [])
    missed = write(ann, id, "Secret")
    add(ann, id, "bo")
    notice = lines_of(bo, id)[0].position
    for position in [missed, notice, -1, Int.max_value()] {
      expect write(bo, id, "What?", quoting: position) fails e
        and e.message == "You can only quote a message that you can see."
    }
  })
}

test "a message is saved once, even if it's sent again after the server is killed" {
  play(() => {
    ann = joined("ann")
    id = started(ann, [])
    same_call = ann.with_header("idempotency-key", "first-message")
    same_call.send(Server.messages.send(id, "Hello", none, none))
    kill()
    start([])
    same_call.send(Server.messages.send(id, "Hello", none, none))
    expect texts_of(ann, id) == ["Hello"]
  })
}

test "a reply and its read position are saved together, even if the server or its disk fails" {
  set_time_limit(5m)
  play(() => {
    (ann, bo) = (joined("ann"), joined("bo"))
    id = started(ann, ["bo"])
    hello = write(ann, id, "Hello")
    has_failed = simulate(() => (bo.send(Server.messages.send(id, "Hi", hello, hello)) fails _))
    is_saved = texts_of(ann, id) == ["Hello", "Hi"]
    expect is_saved or (has_failed and texts_of(ann, id) == ["Hello"])
    expect unread_count(bo) == if is_saved { 0 } else { 1 }
  })
}

test "a correction goes to just those who were there for the message and are there now" {
  play(() => {
    (ann, bo, cy, di) = (joined("ann"), joined("bo"), joined("cy"), joined("di"))
    id = started(ann, ["bo", "cy"])
    plan = write(ann, id, "We leave at 6")
    remove(ann, id, cy)
    add(ann, id, "di")
    wait(1s)
    _ = started(ann, ["cy", "di"], "Newer")
    wait(1s)
    before = [all_shown_to(cy, id), all_shown_to(di, id)]

    _ = reword(ann, id, plan, "We leave at 7")
    expect texts_of(ann, id) == ["We leave at 7"] and texts_of(bo, id) == ["We leave at 7"]
    expect bo.send(Server.inbox.list()).summaries[0].last_line.content
      == history.Content.corrected(plan, "We leave at 7")
    expect unread_count(bo) == 2 and unread_count(ann) == 0
    expect [all_shown_to(cy, id), all_shown_to(di, id)] == before

    add(ann, id, "cy")
    expect texts_of(cy, id) == ["We leave at 6"] and unread_count(cy) == 1
    _ = reword(ann, id, plan, "We leave at 8")
    expect texts_of(cy, id) == ["We leave at 8"] and unread_count(cy) == 2
  })
}

pub fn all_shown_to(reader: TestClient, id: Str) -> (history.History, inbox.ListPage) {
  (reader.send(Server.history.page(id, none)), reader.send(Server.inbox.list()))
}

test "only its writer corrects a message, and only while they're in the conversation" {
  play(() => {
    (ann, bo, mal) = (joined("ann"), joined("bo"), joined("mal"))
    id = started(ann, [])
    missed = write(ann, id, "Secret")
    add(ann, id, "bo")
    (anns, bos) = (write(ann, id, "Hello"), write(bo, id, "Hi"))
    correction = reword(bo, id, bos, "Hi there")
    refusal = "Only the person who wrote a message can do that."
    expect reword(ann, id, bos, "Bye") fails e and e.message == refusal
    for position in [anns, missed, correction, -1, Int.max_value()] {
      expect reword(bo, id, position, "Bye") fails e and e.message == refusal
    }

    expect reword(mal, id, bos, "Bye") fails e and e.kind is :not_found
    bo.send(Server.conversations.leave(id))
    expect reword(bo, id, bos, "Bye") fails e
      and e.message == "You're no longer in this conversation."
    expect texts_of(ann, id) == ["Secret", "Hello", "Hi there"]
  })
}

test "a message can be corrected 10 times, and unchanged words do nothing" {
  play(() => {
    (ann, bo) = (joined("ann"), joined("bo"))
    id = started(ann, ["bo"])
    (first, _) = (write(ann, id, "Even"), write(bo, id, "Hello"))
    expect reword(ann, id, first, "Even") == first
    for words in ["", " ", "x".repeat(4_001)] {
      body = `{"id":"` + id + `","position":` + "{first}" + `,"text":"` + words + `"}`
      expect ann.post("/_calls/messages/correct", body).status() == 400
    }

    for count in 1..=10 {
      text: MessageText = if count % 2 == 0 { "Even" } else { "Odd" }
      expect reword(ann, id, first, text) == reword(ann, id, first, text)
      expect lines_of(bo, id).size == 3 + count and unread_count(bo) == 1 + count
    }

    expect reword(ann, id, first, "Odd") fails e
      and e.message == "A message can only be corrected 10 times."
    expect unread_count(ann) == 1
  })
}

test "taking back removes every wording for everyone, and moves nothing" {
  play(() => {
    (ann, bo, cy) = (joined("ann"), joined("bo"), joined("cy"))
    id = started(ann, ["bo", "cy"])
    pin = write(ann, id, "PIN 4821")
    remove(ann, id, cy)
    correction = reword(ann, id, pin, "PIN 4822")
    _ = write(bo, id, "Wrong group?", quoting: correction)
    ann.send(Server.conversations.leave(id))
    wait(1s)
    _ = started(ann, ["bo", "cy"], "Newer")
    wait(1s)
    places = [ann, bo, cy].map(it => lines_of(it, id).map(line => (line.position, line.at)))

    for _ in 0..2 { ann.send(Server.messages.take_back(id, pin)) }
    for i, reader in [ann, bo, cy] {
      (page, list) = all_shown_to(reader, id)
      expect page.lines.map(line => (line.position, line.at)) == places[i]
      expect page.lines[1].content is :taken_back and page.unread_count == [1, 0, 0][i]
      expect list.summaries.map(it => it.title) == ["Newer", "Trip"]
      expect not reader.post_call(Server.history.page(id, none)).contains("PIN")
      expect wordings_of(reader, id, pin).is_empty()
      expect reader.send(Server.search.find(id, "PIN")).newest_first.is_empty()
    }

    expect messages_in(lines_of(bo, id))[0].quote is some(:taken_back)
    expect write(bo, id, "What?", quoting: each(pin, correction)) fails e
      and e.message == "The message that you quoted was taken back, so your reply wasn't sent."
    ann.send(Server.conversations.rejoin(id))
    expect reword(ann, id, pin, "PIN 4822") fails e and e.message == "That message was taken back."
  })
}

test "only its writer takes a message back, and not even the host" {
  play(() => {
    (ann, bo, mal) = (joined("ann"), joined("bo"), joined("mal"))
    id = started(ann, [])
    missed = write(ann, id, "Secret")
    add(ann, id, "bo")
    (anns, bos) = (write(ann, id, "Hello"), write(bo, id, "Hi"))
    correction = reword(bo, id, bos, "Hi there")
    for (caller, position) in [(ann, bos), (bo, anns), (bo, missed), (bo, correction), (bo, -1)] {
      expect caller.send(Server.messages.take_back(id, position)) fails e
        and e.message == "Only the person who wrote a message can do that."
    }

    expect mal.send(Server.messages.take_back(id, bos)) fails e and e.kind is :not_found
    expect texts_of(ann, id) == ["Secret", "Hello", "Hi there"]
  })
}

test "a call that's repeated after its message is taken back neither sends nor restores the words" {
  play(() => {
    ann = joined("ann")
    id = started(ann, [])
    (sender, corrector) = (
      ann.with_header("idempotency-key", "sending"),
      ann.with_header("idempotency-key", "correcting"),
    )
    sender.send(Server.messages.send(id, "PIN 4821", none, none))
    pin = lines_of(ann, id)[1].position
    corrector.send(Server.messages.correct(id, pin, "PIN 4822"))
    ann.send(Server.messages.take_back(id, pin))
    for reply in [
      sender.post_call(Server.messages.send(id, "PIN 4821", none, none)),
      corrector.post_call(Server.messages.correct(id, pin, "PIN 4822")),
      ann.post_call(Server.history.page(id, none)),
    ] {
      expect reply.status() == 200 and not reply.contains("PIN")
    }
  })
}

test "all of a message's wordings go together, even if the server or its disk fails" {
  set_time_limit(5m)
  play(() => {
    (ann, bo) = (joined("ann"), joined("bo"))
    id = started(ann, ["bo"])
    pin = write(ann, id, "PIN 4821")
    _ = reword(ann, id, pin, "PIN 4822")
    has_failed = simulate(() => (ann.send(Server.messages.take_back(id, pin)) fails _))
    left = wordings_of(bo, id, pin)
    expect left.is_empty() or (has_failed and left == ["PIN 4821", "PIN 4822"])
    expect unread_count(bo) == left.size
  })
}
