// Telling apart people who have the same name, through the page.
import test_tabs { css }
import server/scenarios { TestClient }
import ../account { joined_as }
import ../conversations { add, remove, started }
import ../main { play }
import ../messages { write }

with scenarios, test_tabs

fn headings(reader: TestClient, id: Str) -> List<Text> {
  tab = reader.open_tab("/c/{id}")
  shown = tab.texts(css(".byline strong"))
  tab.close()
  shown
}

test "a receipt gives the addresses of two people with one name, just where both have been" {
  set_time_limit(3m)
  play(() => {
    (ann, lee, _) = (joined_as("ann", "Ann"), joined_as("lee", "Sam"), joined_as("roy", "Sam"))
    id = started(ann, ["lee", "roy"])
    lee.send(Server.messages.mark_read(id, write(ann, id, "We leave at 6")))
    expect lee.open_tab("/c/{id}").texts(css(".receipt"))
      == ["Read by you · Not yet by Sam (roy@example.com)"]

    tab = ann.open_tab("/c/{id}")
    tab.resize(360, 740)
    expect tab.texts(css(".receipt"))
      == ["Read by Sam (lee@example.com) · Not yet by Sam (roy@example.com)"]
    for part in ["html", ".timeline", ".receipt"] {
      expect not tab.overflows_horizontally(css(part))
    }

    other = started(ann, ["lee"])
    _ = write(lee, other, "Hi")
    expect headings(ann, other) == ["Sam"]
  })
}

test "a name only gains its address once the reader has been there with its namesake" {
  set_time_limit(3m)
  play(() => {
    (ann, bo) = (joined_as("ann", "Ann"), joined_as("bo", "Bo"))
    (lee, roy) = (joined_as("lee", "Sam"), joined_as("roy", "Sam"))
    id = started(ann, ["bo", "lee"])
    _ = write(lee, id, "Hi")
    bo.send(Server.conversations.leave(id))
    add(ann, id, "roy")
    expect headings(ann, id) == ["Sam (lee@example.com)"] and headings(bo, id) == ["Sam"]

    remove(ann, id, roy)
    add(ann, id, "bo")
    expect headings(ann, id) == ["Sam (lee@example.com)"] and headings(bo, id) == ["Sam"]

    add(ann, id, "roy")
    expect headings(bo, id) == ["Sam (lee@example.com)"]
  })
}

test "someone who is named “You” can't pass for the reader" {
  play(() => {
    (ann, odd) = (joined_as("ann", "Ann"), joined_as("odd", "You"))
    _ = write(odd, started(odd, ["ann"]), "I'll pay")
    expect ann.open_tab("/").texts(css(".preview")) == ["You (odd@example.com): I'll pay"]
    expect odd.open_tab("/").texts(css(".preview")) == ["You: I'll pay"]
  })
}
