import server/scenarios { TestClient, kill, start }
import ./account { joined }
import ./conversations { add, remove, started }
import ./history { lines_of, messages_in }
import ./main { play }
import ./messages { reword, write }
import ./inbox

with scenarios

pub fn unread_count(reader: TestClient) -> Int {
  reader.send(Server.inbox.list()).summaries[0].unread_count
}

// Who has read the first message, who hasn't, and whether it's read by all.
pub fn first_receipt(viewer: TestClient, id: Str) -> (List<Text>, List<Text>, Bool) {
  receipt = copy messages_in(lines_of(viewer, id))[0].receipt
  (
    receipt.read_by.map(it => it.name),
    receipt.waiting_for.map(it => it.name),
    receipt.is_read_by_all,
  )
}

test "a message waits for someone who has left since, and not for someone who has joined" {
  play(() => {
    (ann, bo, cy, _) = (joined("ann"), joined("bo"), joined("cy"), joined("di"))
    id = started(ann, ["bo", "cy"])
    hello = write(ann, id, "Hello")
    expect first_receipt(ann, id) == ([], ["bo", "cy"], false)

    bo.send(Server.messages.mark_read(id, hello))
    remove(ann, id, cy)
    add(ann, id, "di")
    expect first_receipt(ann, id) == (["bo"], ["cy"], false)

    cy.send(Server.messages.mark_read(id, hello))
    expect first_receipt(ann, id) == (["bo", "cy"], [], true)
  })
}

pub fn first_missed_by(viewer: TestClient, id: Str) -> List<Text> {
  messages_in(lines_of(viewer, id))[0].receipt.missed_by.map(it => it.name)
}

test "someone has read a message once they've read the newest wording that they and the viewer got" {
  play(() => {
    (ann, bo, cy, di) = (joined("ann"), joined("bo"), joined("cy"), joined("di"))
    id = started(ann, ["bo", "cy", "di"])
    plan = write(ann, id, "At 6")
    for reader in [bo, cy] { reader.send(Server.messages.mark_read(id, plan)) }
    remove(ann, id, cy)
    seven = reword(ann, id, plan, "At 7")
    expect first_receipt(ann, id) == (["cy"], ["bo", "di"], false)
    expect first_receipt(cy, id) == (["bo", "cy"], ["di"], false)
    expect first_missed_by(ann, id) == ["cy"] and first_missed_by(cy, id) == []

    // Di and Cy now have only the first wording in common.
    remove(ann, id, di)
    add(ann, id, "cy")
    eight = reword(ann, id, plan, "At 8")
    di.send(Server.messages.mark_read(id, plan))
    bo.send(Server.messages.mark_read(id, seven))
    expect first_receipt(ann, id) == ([], ["bo", "cy", "di"], false)
    expect first_receipt(cy, id) == (["di"], ["bo", "cy"], false)
    expect first_receipt(di, id) == (["bo", "cy"], ["di"], false)
    expect first_missed_by(cy, id) == ["di"] and first_missed_by(di, id) == ["cy"]

    for reader in [bo, cy] { reader.send(Server.messages.mark_read(id, eight)) }
    di.send(Server.messages.mark_read(id, seven))
    expect first_receipt(ann, id) == (["bo", "cy", "di"], [], true)
    expect first_missed_by(ann, id) == ["di"]
  })
}

test "coming back neither marks anything read nor counts what was missed" {
  play(() => {
    (ann, bo) = (joined("ann"), joined("bo"))
    id = started(ann, ["bo"])
    bo.send(Server.messages.mark_read(id, write(ann, id, "Read")))
    _ = write(ann, id, "Unread")
    remove(ann, id, bo)
    _ = write(ann, id, "Missed")
    add(ann, id, "bo")
    expect unread_count(bo) == 1 and unread_count(ann) == 0
  })
}

test "an old screen neither moves a read position back, nor marks a newer message" {
  play(() => {
    (ann, bo) = (joined("ann"), joined("bo"))
    id = started(ann, ["bo"])
    (first, second, _) = (write(ann, id, "1"), write(ann, id, "2"), write(ann, id, "3"))
    bo.send(Server.messages.send(id, "Seen two", none, second))
    expect unread_count(bo) == 1

    kill()
    start([])
    bo.send(Server.messages.mark_read(id, first))
    bo.send(Server.messages.send(id, "Seen one", none, first))
    expect unread_count(bo) == 1
  })
}

test "nobody can mark the future read, or a message that they can't see" {
  play(() => {
    (ann, bo, mal) = (joined("ann"), joined("bo"), joined("mal"))
    id = started(ann, ["bo"])
    remove(ann, id, bo)
    for position in [write(ann, id, "Missed"), Int.max_value()] {
      expect bo.send(Server.messages.mark_read(id, position)) fails e
        and e.message == "You can only mark a message read if you can see it."
      expect mal.send(Server.messages.mark_read(id, position)) fails e and e.kind is :not_found
    }
  })
}
