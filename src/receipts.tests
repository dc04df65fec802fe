import random
import sim
import tasks
import server/scenarios { Reply, TestClient, kill, start }
import ./account { joined }
import ./conversations { add, remove, started }
import ./history { lines_of, messages_in, replies_of, texts_of }
import ./main { play }
import ./messages { reword, write }
import ./inbox

with scenarios

pub fn unread_count(reader: TestClient) -> Int {
  reader.send(Server.inbox.list()).summaries[0].unread_count
}

// Who has read the first message, who hasn't, and whether it's read by all.
fn first_receipt(viewer: TestClient, id: Str) -> (List<Text>, List<Text>, Bool) {
  receipt = copy messages_in(lines_of(viewer, id))[0].receipt
  (
    receipt.read_by.map(it => it.name),
    receipt.waiting_for.map(it => it.name),
    receipt.is_read_by_all,
  )
}

test "a message waits for someone who has left since, and not for someone who has joined" {
  play(() => {
    (ann, bo, cy, _) = (joined("ann"), joined("bo"), joined("cy"), joined("di"))
    id = started(ann, ["bo", "cy"])
    hello = write(ann, id, "Hello")
    expect first_receipt(ann, id) == ([], ["bo", "cy"], false)

    bo.send(Server.messages.mark_read(id, hello))
    remove(ann, id, cy)
    add(ann, id, "di")
    expect first_receipt(ann, id) == (["bo"], ["cy"], false)

    cy.send(Server.messages.mark_read(id, hello))
    expect first_receipt(ann, id) == (["bo", "cy"], [], true)
  })
}

fn first_missed_by(viewer: TestClient, id: Str) -> List<Text> {
  messages_in(lines_of(viewer, id))[0].receipt.missed_by.map(it => it.name)
}

test "someone has read a message once they've read the newest wording that they and the viewer got" {
  play(() => {
    (ann, bo, cy, di) = (joined("ann"), joined("bo"), joined("cy"), joined("di"))
    id = started(ann, ["bo", "cy", "di"])
    plan = write(ann, id, "At 6")
    for reader in [bo, cy] { reader.send(Server.messages.mark_read(id, plan)) }
    remove(ann, id, cy)
    seven = reword(ann, id, plan, "At 7")
    expect first_receipt(ann, id) == (["cy"], ["bo", "di"], false)
    expect first_receipt(cy, id) == (["bo", "cy"], ["di"], false)
    expect first_missed_by(ann, id) == ["cy"] and first_missed_by(cy, id) == []

    // Di and Cy now have only the first wording in common.
    remove(ann, id, di)
    add(ann, id, "cy")
    eight = reword(ann, id, plan, "At 8")
    di.send(Server.messages.mark_read(id, plan))
    bo.send(Server.messages.mark_read(id, seven))
    expect first_receipt(ann, id) == ([], ["bo", "cy", "di"], false)
    expect first_receipt(cy, id) == (["di"], ["bo", "cy"], false)
    expect first_receipt(di, id) == (["bo", "cy"], ["di"], false)
    expect first_missed_by(cy, id) == ["di"] and first_missed_by(di, id) == ["cy"]

    for reader in [bo, cy] { reader.send(Server.messages.mark_read(id, eight)) }
    di.send(Server.messages.mark_read(id, seven))
    expect first_receipt(ann, id) == (["bo", "cy", "di"], [], true)
    expect first_missed_by(ann, id) == ["di"]
  })
}

test "coming back neither marks anything read nor counts what was missed" {
  play(() => {
    (ann, bo) = (joined("ann"), joined("bo"))
    id = started(ann, ["bo"])
    bo.send(Server.messages.mark_read(id, write(ann, id, "Read")))
    _ = write(ann, id, "Unread")
    remove(ann, id, bo)
    _ = write(ann, id, "Missed")
    add(ann, id, "bo")
    expect unread_count(bo) == 1 and unread_count(ann) == 0
  })
}

test "an old screen neither moves a read position back, nor marks a newer message" {
  play(() => {
    (ann, bo) = (joined("ann"), joined("bo"))
    id = started(ann, ["bo"])
    (first, second, _) = (write(ann, id, "1"), write(ann, id, "2"), write(ann, id, "3"))
    bo.send(Server.messages.send(id, "Seen two", none, second))
    expect unread_count(bo) == 1

    kill()
    start([])
    bo.send(Server.messages.mark_read(id, first))
    bo.send(Server.messages.send(id, "Seen one", none, first))
    expect unread_count(bo) == 1
  })
}

test "nobody can mark the future read, or a message that they can't see" {
  play(() => {
    (ann, bo, mal) = (joined("ann"), joined("bo"), joined("mal"))
    id = started(ann, ["bo"])
    remove(ann, id, bo)
    for position in [write(ann, id, "Missed"), Int.max_value()] {
      expect bo.send(Server.messages.mark_read(id, position)) fails e
        and e.message == "You can only mark a message read if you can see it."
      expect mal.send(Server.messages.mark_read(id, position)) fails e and e.kind is :not_found
    }
  })
}

// Makes calls that overlap, and returns their statuses. A scene is too long to be simulated in many
// orders, so the seed also sets how far apart they start, which may be not at all.
pub fn race(seed: sim.Seed, count: Int, call: concurrent fn(Int) -> Reply) -> List<Int> {
  var rng = random.new(seed)
  delays = List.filled_by(count, _ => 1ms * rng.below(4))
  simulate(only: [], () => tasks.map_index(count, i => {
    sim.sleep(delays[i])
    call(i).status()
  }))
}

test "when several devices mark it read at once, the furthest wins" (seed: sim.Seed) {
  play(() => {
    (ann, bo) = (joined("ann"), joined("bo"))
    id = started(ann, ["bo"])
    positions = List.filled_by(5, i => write(ann, id, "{i}"))
    statuses = race(seed, 4, i => bo.post_call(Server.messages.mark_read(id, positions[i])))
    expect statuses == [200, 200, 200, 200]
    expect unread_count(bo) == 1
  })
}

test "a message that races a departure waits for that person just if they can see it" (
  seed: sim.Seed,
) {
  play(() => {
    (ann, bo, cy) = (joined("ann"), joined("bo"), joined("cy"))
    id = started(ann, ["bo", "cy"])
    sending = Server.messages.send(id, "Hello", none, none)
    leaving = Server.conversations.leave(id)
    statuses =
      race(seed, 2, i => if i == 0 { bo.post_call(sending) } else { cy.post_call(leaving) })
    expect statuses == [200, 200]

    was_there = texts_of(cy, id) == ["Hello"]
    expect first_receipt(bo, id).1.has("cy") == was_there
    expect (unread_count(cy) == 1) == was_there
    expect (lines_of(ann, id)[2].content is :left) == was_there
  })
}

test "a message that races its writer's removal, and an arrival, goes by the history's order" (
  seed: sim.Seed,
) {
  play(() => {
    (ann, bo, cy) = (joined("ann"), joined("bo"), joined("cy"))
    id = started(ann, ["bo"])
    bo_id = bo.send(Server.conversations.details(id)).my_id
    statuses = race(seed, 3, i => match i {
      0 => bo.post_call(Server.messages.send(id, "Hello", none, none))
      1 => ann.post_call(Server.conversations.remove_person(id, bo_id))
      else => ann.post_call(Server.conversations.add_people(id, ["cy@example.com"]))
    })

    lines = lines_of(ann, id)
    sent = lines.find_where(it => it.content is :message(_))
    expect statuses == [if sent is none { 403 } else { 200 }, 200, 200]
    expect texts_of(bo, id) == texts_of(ann, id)

    earlier = lines[..sent else 0]
    expect not earlier.any(it => it.content is :removed(_))
    expect (texts_of(cy, id) == ["Hello"]) == earlier.any(it => it.content is :added(_))
    expect unread_count(cy) == texts_of(cy, id).size
  })
}

test "corrections that race each other and a departure keep to the limit and the history's order" (
  seed: sim.Seed,
) {
  play(() => {
    (ann, bo) = (joined("ann"), joined("bo"))
    id = started(ann, ["bo"])
    plan = write(ann, id, "Even")
    for count in 1..=9 {
      _ = reword(ann, id, plan, if count % 2 == 0 { "Even" } else { "Odd" })
    }

    statuses = race(seed, 3, i => match i {
      0 => ann.post_call(Server.messages.correct(id, plan, "From the phone"))
      1 => ann.post_call(Server.messages.correct(id, plan, "From the desk"))
      else => bo.post_call(Server.conversations.leave(id))
    })

    expect statuses.sorted() == [200, 200, 400]
    expect texts_of(ann, id)
      == [if statuses[0] == 200 { "From the phone" } else { "From the desk" }]
    was_there = lines_of(ann, id)[12].content is :left
    expect texts_of(bo, id) == if was_there { texts_of(ann, id) } else { ["Odd"] }
    expect first_missed_by(ann, id).is_empty() == was_there
    expect unread_count(bo) == if was_there { 11 } else { 10 }
  })
}

test "a correction and a reply that race a taking back leave none of its words" (seed: sim.Seed) {
  play(() => {
    (ann, bo) = (joined("ann"), joined("bo"))
    id = started(ann, ["bo"])
    pin = write(ann, id, "PIN 4821")
    statuses = race(seed, 3, i => match i {
      0 => ann.post_call(Server.messages.take_back(id, pin))
      1 => ann.post_call(Server.messages.correct(id, pin, "PIN 4822"))
      else => bo.post_call(Server.messages.send(id, "What?", pin, none))
    })

    lines = lines_of(bo, id)
    has_correction = lines.any(it => it.content is :corrected(_, none))
    has_reply = messages_in(lines).any(it => it.quote is some(:taken_back))
    expect statuses
      == [200, if has_correction { 200 } else { 400 }, if has_reply { 200 } else { 400 }]
    expect not bo.post_call(Server.history.page(id, none)).contains("PIN") and unread_count(bo) == 0
  })
}

test "replies that race each other, a taking back and a departure go by the history's order" (
  seed: sim.Seed,
) {
  play(() => {
    (ann, bo, cy) = (joined("ann"), joined("bo"), joined("cy"))
    id = started(ann, ["bo", "cy"])
    question = write(ann, id, "Who can drive?")
    oops = write(bo, id, "Oops", quoting: question)
    statuses = race(seed, 4, i => match i {
      0 => ann.post_call(Server.messages.send(id, "Anyone?", question, none))
      1 => bo.post_call(Server.messages.send(id, "I can", question, none))
      2 => bo.post_call(Server.messages.take_back(id, oops))
      else => cy.post_call(Server.conversations.leave(id))
    })

    expect statuses == [200, 200, 200, 200]
    expect replies_of(ann, id, question).sorted() == ["Anyone?", "I can"]
    for reader in [ann, cy] {
      expect replies_of(reader, id, question) == texts_of(reader, id)[1..]
    }
  })
}
