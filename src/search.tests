import test_tabs { css }
import server/scenarios
import ./account { joined }
import ./conversations { add, started }
import ./main { play }
import ./messages { write }

with scenarios

test "a search finds only what its reader was there for, and leads to it" with test_tabs {
  set_time_limit(3m)
  play(() => {
    (ann, bo) = (joined("ann"), joined("bo"))
    id = started(ann, [])
    secret = write(ann, id, "The party is at the café")
    add(ann, id, "bo")
    _ = (
      write(ann, id, "Café at ten?"),
      write(bo, id, "Which cafe?"),
      write(ann, id, "Yes", quoting: secret),
    )

    tab = bo.open_tab("/c/{id}")
    tab.click("Search")
    tab.type("Search this conversation", "party")
    expect tab.is_visible("No messages match.")
    tab.type("Search this conversation", "cafe")
    expect tab.texts(css(".match .quoted-words")) == ["Which cafe?", "Café at ten?"]
    tab.click(css(".match .quoted-words", text: "Café at ten?"))
    expect tab.texts(css(".target .words")) == ["Café at ten?"]
  })
}

test "a search says when it has left matches out" {
  play(() => {
    ann = joined("ann")
    id = started(ann, [])
    for count in 1..=21 {
      _ = write(ann, id, "Note {count}")
      found = ann.send(Server.search.find(id, "note"))
      expect found.newest_first.size == min(count, 20) and found.is_complete == (count <= 20)
    }
  })
}
