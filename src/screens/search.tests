// Finding a message, through the page.
import test_tabs { css }
import server/scenarios
import ../account { joined }
import ../conversations { add, started }
import ../main { play }
import ../messages { write, write_notes }

with scenarios, test_tabs

test "a search finds only what its reader was there for, and leads to it" {
  set_time_limit(3m)
  play(() => {
    (ann, bo) = (joined("ann"), joined("bo"))
    id = started(ann, [])
    secret = write(ann, id, "The party is at the café")
    add(ann, id, "bo")
    _ = (
      write(ann, id, "Café at ten?"),
      write(bo, id, "Which cafe?"),
      write(ann, id, "Yes", quoting: secret),
    )

    tab = bo.open_tab("/c/{id}")
    tab.click("Search")
    tab.type("Search this conversation", "party")
    expect tab.is_visible("No messages match.")
    tab.type("Search this conversation", "cafe")
    expect tab.texts(css(".match .quoted-words")) == ["Which cafe?", "Café at ten?"]
    tab.click(css(".match .quoted-words", text: "Café at ten?"))
    expect tab.texts(css(".target .words")) == ["Café at ten?"]
  })
}

test "a search shows the last 20 matches, and says so just if there may be more" {
  set_time_limit(3m)
  play(() => {
    (ann, _) = (joined("ann"), joined("bo"))
    id = started(ann, ["bo"])
    write_notes(ann, id, 1, 21)
    remark = "The search stopped before it reached the oldest messages."
    tab = ann.open_tab("/c/{id}")
    tab.click("Search")
    tab.type("Search this conversation", "note")
    expect tab.texts(css(".match .quoted-words")) == List.filled_by(20, i => "Note {21 - i}.")
    expect tab.is_visible(remark)

    tab.type("Search this conversation", "Note 2")
    expect tab.texts(css(".match .quoted-words")) == ["Note 21.", "Note 20.", "Note 2."]
    expect not tab.is_visible(remark)
  })
}
