import server/scenarios { TestClient, kill, start }
import ./account { joined }
import ./conversations { add, remove, started }
import ./history { lines_of, texts_of }
import ./main { play }
import ./receipts { unread_count }

with scenarios

// Returns the message's position.
pub fn write(
  writer: TestClient,
  id: Str,
  text: MessageText,
  quoting: Position? = none,
) -> Position {
  writer.send(Server.messages.send(id, text, quoting, none))
  lines_of(writer, id).last()?.position else panic("it was just written")
}

test "only someone who is in the conversation can write in it" {
  play(() => {
    (ann, bo, mal) = (joined("ann"), joined("bo"), joined("mal"))
    id = started(ann, ["bo"])
    remove(ann, id, bo)
    expect write(bo, id, "Wait") fails e and e.message == "You're no longer in this conversation."
    expect write(mal, id, "Hello") fails e and e.kind is :not_found
    expect texts_of(ann, id).is_empty()
  })
}

test "quoting a missed message is refused just as quoting nothing is" {
  play(() => {
    (ann, bo) = (joined("ann"), joined("bo"))
    id = started(ann, [])
    missed = write(ann, id, "Secret")
    add(ann, id, "bo")
    notice = lines_of(bo, id)[0].position
    for position in [missed, notice, -1, Int.max_value()] {
      expect write(bo, id, "What?", quoting: position) fails e
        and e.message == "You can only quote a message that you can see."
    }
  })
}

test "a message is saved once, even if it's sent again after the server is killed" {
  play(() => {
    ann = joined("ann")
    id = started(ann, [])
    same_call = ann.with_header("idempotency-key", "first-message")
    same_call.send(Server.messages.send(id, "Hello", none, none))
    kill()
    start([])
    same_call.send(Server.messages.send(id, "Hello", none, none))
    expect texts_of(ann, id) == ["Hello"]
  })
}

test "a reply and its read position are saved together, even if the server or its disk fails" {
  set_time_limit(5m)
  play(() => {
    (ann, bo) = (joined("ann"), joined("bo"))
    id = started(ann, ["bo"])
    hello = write(ann, id, "Hello")
    has_failed = simulate(() => (bo.send(Server.messages.send(id, "Hi", hello, hello)) fails _))
    is_saved = texts_of(ann, id) == ["Hello", "Hi"]
    expect is_saved or (has_failed and texts_of(ann, id) == ["Hello"])
    expect unread_count(bo) == if is_saved { 0 } else { 1 }
  })
}
