import server/scenarios { move_clock, wait }
import ./account { joined }
import ./conversations { remove, started }
import ./main { play }
import ./messages { write }

with scenarios

test "the list is in order of the last thing that its reader saw" {
  play(() => {
    (ann, bo) = (joined("ann"), joined("bo"))
    first = started(ann, ["bo"], "First")
    remove(ann, first, bo)
    wait(1s)
    _ = started(ann, ["bo"], "Second")
    wait(1s)
    _ = write(ann, first, "News")
    expect ann.send(Server.inbox.list()).summaries.map(it => it.title) == ["First", "Second"]
    expect bo.send(Server.inbox.list()).summaries.map(it => it.title) == ["Second", "First"]
  })
}

test "a conversation doesn't stay at the top because the clock was once fast" {
  play(() => {
    ann = joined("ann")
    (first, second) = (started(ann, [], "First"), started(ann, [], "Second"))
    move_clock(5h)
    _ = write(ann, first, "While it was fast")
    move_clock(-5h)
    _ = write(ann, first, "After it was put right")
    wait(1m)
    _ = write(ann, second, "Newest")
    expect ann.send(Server.inbox.list()).summaries.map(it => it.title) == ["Second", "First"]
  })
}
