// Calls that overlap. Whichever comes first, the answers have to agree with the history's order.
import random
import sim
import tasks
import server/scenarios { Reply }
import ./account { joined }
import ./blocks { blocked_by }
import ./conversations { started }
import ./history { lines_of, messages_in, replies_of, texts_of }
import ./main { play }
import ./messages { reword, write }
import ./receipts { first_missed_by, first_receipt, unread_count }

with scenarios

// Makes calls that overlap, and returns their statuses. A scene is too long to be simulated in many
// orders, so the seed also sets how far apart they start, which may be not at all.
fn race(seed: sim.Seed, count: Int, call: concurrent fn(Int) -> Reply) -> List<Int> {
  var rng = random.new(seed)
  delays = List.filled_by(count, _ => 1ms * rng.below(4))
  simulate(only: [], () => tasks.map_index(count, i => {
    sim.sleep(delays[i])
    call(i).status()
  }))
}

test "when several devices mark it read at once, the furthest wins" (seed: sim.Seed) {
  play(() => {
    (ann, bo) = (joined("ann"), joined("bo"))
    id = started(ann, ["bo"])
    positions = List.filled_by(5, i => write(ann, id, "{i}"))
    statuses = race(seed, 4, i => bo.post_call(Server.messages.mark_read(id, positions[i])))
    expect statuses == [200, 200, 200, 200]
    expect unread_count(bo) == 1
  })
}

test "a message that races a departure waits for that person just if they can see it" (
  seed: sim.Seed,
) {
  play(() => {
    (ann, bo, cy) = (joined("ann"), joined("bo"), joined("cy"))
    id = started(ann, ["bo", "cy"])
    sending = Server.messages.send(id, "Hello", none, none)
    leaving = Server.conversations.leave(id)
    statuses =
      race(seed, 2, i => if i == 0 { bo.post_call(sending) } else { cy.post_call(leaving) })
    expect statuses == [200, 200]

    was_there = texts_of(cy, id) == ["Hello"]
    expect first_receipt(bo, id).1.has("cy") == was_there
    expect (unread_count(cy) == 1) == was_there
    expect (lines_of(ann, id)[2].content is :left) == was_there
  })
}

test "a message that races its writer's removal, and an arrival, goes by the history's order" (
  seed: sim.Seed,
) {
  play(() => {
    (ann, bo, cy) = (joined("ann"), joined("bo"), joined("cy"))
    id = started(ann, ["bo"])
    bo_id = bo.send(Server.conversations.details(id)).my_id
    statuses = race(seed, 3, i => match i {
      0 => bo.post_call(Server.messages.send(id, "Hello", none, none))
      1 => ann.post_call(Server.conversations.remove_person(id, bo_id))
      else => ann.post_call(Server.conversations.add_people(id, ["cy@example.com"]))
    })

    lines = lines_of(ann, id)
    sent = lines.find_where(it => it.content is :message(_))
    expect statuses == [if sent is none { 403 } else { 200 }, 200, 200]
    expect texts_of(bo, id) == texts_of(ann, id)

    earlier = lines[..sent else 0]
    expect not earlier.any(it => it.content is :removed(_))
    expect (texts_of(cy, id) == ["Hello"]) == earlier.any(it => it.content is :added(_))
    expect unread_count(cy) == texts_of(cy, id).size
  })
}

test "corrections that race each other and a departure keep to the limit and the history's order" (
  seed: sim.Seed,
) {
  play(() => {
    (ann, bo) = (joined("ann"), joined("bo"))
    id = started(ann, ["bo"])
    plan = write(ann, id, "Even")
    for count in 1..=9 {
      _ = reword(ann, id, plan, if count % 2 == 0 { "Even" } else { "Odd" })
    }

    statuses = race(seed, 3, i => match i {
      0 => ann.post_call(Server.messages.correct(id, plan, "From the phone"))
      1 => ann.post_call(Server.messages.correct(id, plan, "From the desk"))
      else => bo.post_call(Server.conversations.leave(id))
    })

    expect statuses.sorted() == [200, 200, 400]
    expect texts_of(ann, id)
      == [if statuses[0] == 200 { "From the phone" } else { "From the desk" }]
    was_there = lines_of(ann, id)[12].content is :left
    expect texts_of(bo, id) == if was_there { texts_of(ann, id) } else { ["Odd"] }
    expect first_missed_by(ann, id).is_empty() == was_there
    expect unread_count(bo) == if was_there { 11 } else { 10 }
  })
}

test "a correction and a reply that race a taking back leave none of its words" (seed: sim.Seed) {
  play(() => {
    (ann, bo) = (joined("ann"), joined("bo"))
    id = started(ann, ["bo"])
    pin = write(ann, id, "PIN 4821")
    statuses = race(seed, 3, i => match i {
      0 => ann.post_call(Server.messages.take_back(id, pin))
      1 => ann.post_call(Server.messages.correct(id, pin, "PIN 4822"))
      else => bo.post_call(Server.messages.send(id, "What?", pin, none))
    })

    lines = lines_of(bo, id)
    has_correction = lines.any(it => it.content is :corrected(_, none))
    has_reply = messages_in(lines).any(it => it.quote is some(:taken_back))
    expect statuses
      == [200, if has_correction { 200 } else { 400 }, if has_reply { 200 } else { 400 }]
    expect not bo.post_call(Server.history.page(id, none)).contains("PIN") and unread_count(bo) == 0
  })
}

test "replies that race each other, a taking back and a departure go by the history's order" (
  seed: sim.Seed,
) {
  play(() => {
    (ann, bo, cy) = (joined("ann"), joined("bo"), joined("cy"))
    id = started(ann, ["bo", "cy"])
    question = write(ann, id, "Who can drive?")
    oops = write(bo, id, "Oops", quoting: question)
    statuses = race(seed, 4, i => match i {
      0 => ann.post_call(Server.messages.send(id, "Anyone?", question, none))
      1 => bo.post_call(Server.messages.send(id, "I can", question, none))
      2 => bo.post_call(Server.messages.take_back(id, oops))
      else => cy.post_call(Server.conversations.leave(id))
    })

    expect statuses == [200, 200, 200, 200]
    expect replies_of(ann, id, question).sorted() == ["Anyone?", "I can"]
    for reader in [ann, cy] {
      expect replies_of(reader, id, question) == texts_of(reader, id)[1..]
    }
  })
}

test "someone who blocks a host just as he adds them back ends up out" (seed: sim.Seed) {
  play(() => {
    (bo, mal) = (joined("bo"), joined("mal"))
    id = started(mal, ["bo"])
    bo.send(Server.conversations.leave(id))
    adding = Server.conversations.add_people(id, ["bo@example.com"])
    blocking = Server.blocks.block_host(id)
    statuses =
      race(seed, 2, i => if i == 0 { bo.post_call(blocking) } else { mal.post_call(adding) })

    was_added = lines_of(mal, id).any(it => it.content is :added(_))
    expect statuses == [200, if was_added { 200 } else { 400 }]
    expect not bo.send(Server.conversations.details(id)).is_present
    expect blocked_by(bo) == ["mal"]
  })
}
