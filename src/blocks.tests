import server/scenarios { Reply, TestClient }
import ./account { joined }
import ./conversations { add, emails_of, remove, started }
import ./history { lines_of, texts_of }
import ./inbox
import ./main { play }
import ./messages { write }

with scenarios

pub fn block(guest: TestClient, id: Str) { guest.send(Server.blocks.block_host(id)) }

pub fn lift_block(guest: TestClient, host: TestClient) {
  guest.send(Server.blocks.unblock(host.send(Server.contacts.me()).id))
}

pub fn blocked_by(guest: TestClient) -> List<Text> {
  guest.send(Server.blocks.mine()).map(it => it.name)
}

test "a blocked host gets just the reply that he got before that address had an account" {
  play(() => {
    (ann, _, mal) = (joined("ann"), joined("cy"), joined("mal"))
    (left, stayed, anns) = (started(mal, []), started(mal, []), started(ann, ["mal"]))
    ids = [left, stayed, anns, "no such id"]
    expected = refusals(mal, ids)

    bo = joined("bo")
    for id in [left, stayed] { add(mal, id, "bo") }
    block(bo, left)
    expect refusals(mal, ids) == expected
  })
}

// Which address is refused first, or a refusal for some other reason, could give a block away.
fn refusals(host: TestClient, ids: [Text]) -> List<Text> {
  var replies = List<Reply>()
  lists: List<List<Str>> = [["bo"], [" BO"], ["cy", "bo"], ["bo", "nobody"], ["nobody", "bo"]]
  for emails in lists.map(names => emails_of(names)) {
    replies.push(host.post_call(Server.conversations.start("Trip", emails)))
    for id in ids {
      replies.push(host.post_call(Server.conversations.add_people(id, emails)))
    }
  }

  for reply in replies { expect reply.status() == 400 }
  replies.map(reply => reply.body)
}

test "a block only hides the host's other conversations, and only works one way" {
  play(() => {
    (bo, mal) = (joined("bo"), joined("mal"))
    (left, stayed) = (started(mal, ["bo"]), started(mal, ["bo"]))
    block(bo, left)
    _ = (write(mal, stayed, "Still there?"), write(bo, stayed, "Yes"))
    for reader in [bo, mal] { expect texts_of(reader, stayed) == ["Still there?", "Yes"] }
    list = bo.send(Server.inbox.list())
    expect list.summaries.is_empty() and list.total_unread == 0

    own = started(bo, ["mal"])
    expect bo.send(Server.inbox.list()).summaries.map(it => it.id) == [own]
    expect mal.send(Server.inbox.list()).summaries.size == 3
  })
}

test "blocking and unblocking, even twice, change no history, receipt or read position" {
  play(() => {
    (bo, mal) = (joined("bo"), joined("mal"))
    (left, stayed) = (started(mal, ["bo"]), started(mal, ["bo"]))
    for id in [left, stayed] {
      bo.send(Server.messages.mark_read(id, write(mal, id, "Read")))
      _ = write(mal, id, "Unread")
    }

    remove(mal, left, bo)
    (before, list) = (pages([bo, mal], [left, stayed]), bo.send(Server.inbox.list()))
    for is_blocking in [true, true, false, false] {
      if is_blocking { block(bo, left) } else { lift_block(bo, mal) }
      expect blocked_by(bo).size == Int(is_blocking)
      expect pages([bo, mal], [left, stayed]) == before
    }

    expect bo.send(Server.inbox.list()) == list
  })
}

fn pages(readers: [TestClient], ids: [Text]) -> List<history.History> {
  readers.flat_map(reader => ids.map(id => reader.send(Server.history.page(id, none))))
}

test "only a guest can block a host, and only they can see or lift that" {
  play(() => {
    (bo, cy, mal, ann) = (joined("bo"), joined("cy"), joined("mal"), joined("ann"))
    id = started(mal, ["bo", "cy"])
    expect block(mal, id) fails e and e.message == "You can't block yourself."
    expect block(ann, id) fails e and e.kind is :not_found

    for hosted in [id, id, started(ann, ["bo"])] { block(bo, hosted) }
    expect lines_of(cy, id).count(it => it.content is :left) == 1
    for other in [cy, mal] {
      lift_block(other, mal)
      lift_block(other, bo)
      expect blocked_by(other).is_empty()
    }

    expect blocked_by(bo) == ["ann", "mal"]
    lift_block(bo, ann)
    expect blocked_by(bo) == ["mal"]
  })
}
