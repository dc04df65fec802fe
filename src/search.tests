import server/scenarios
import ./account { joined }
import ./conversations { add, remove, started }
import ./main { play }
import ./messages { reword, write }

with scenarios

test "a search says when it has left matches out" {
  play(() => {
    ann = joined("ann")
    id = started(ann, [])
    for count in 1..=21 {
      _ = write(ann, id, "Note {count}")
      found = ann.send(Server.search.find(id, "note"))
      expect found.newest_first.size == min(count, 20) and found.is_complete == (count <= 20)
    }
  })
}

test "a search finds a message once, in its own place, by the newest wording that its reader got" {
  play(() => {
    (ann, bo) = (joined("ann"), joined("bo"))
    id = started(ann, ["bo"])
    (plan, question) = (write(ann, id, "We leave at 6"), write(bo, id, "Who leaves last?"))
    _ = reword(ann, id, plan, "We leave at 7")
    remove(ann, id, bo)
    _ = reword(ann, id, plan, "We leave at 8")
    add(ann, id, "bo")
    for (reader, newest, others) in [(ann, "8", ["6", "7"]), (bo, "7", ["6", "8"])] {
      found = reader.send(Server.search.find(id, "leave")).newest_first
      expect found.map(it => it.position) == [question, plan]
      expect found[1].text == "We leave at {newest}"
      for hour in others {
        words = SearchText.of("at {hour}") else panic("that's short enough")
        expect reader.send(Server.search.find(id, words)).newest_first.is_empty()
      }
    }
  })
}
