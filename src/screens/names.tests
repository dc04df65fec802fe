// Telling apart people who have the same name, through the page.
import test_tabs { BrowserTab, css }
import server/scenarios { TestClient, becomes_true }
import ../account { UserName, joined_as }
import ../conversations { add, remove, started }
import ../history
import ../main { play }
import ../messages { write }

with scenarios, test_tabs

fn headings(reader: TestClient, id: Str) -> List<Text> {
  tab = reader.open_tab("/c/{id}")
  shown = tab.texts(css(".byline strong"))
  tab.close()
  shown
}

test "a receipt gives the addresses of two people with one name, just where both have been" {
  set_time_limit(3m)
  play(() => {
    (ann, lee, _) = (joined_as("ann", "Ann"), joined_as("lee", "Sam"), joined_as("roy", "Sam"))
    id = started(ann, ["lee", "roy"])
    lee.send(Server.messages.mark_read(id, write(ann, id, "We leave at 6")))
    expect lee.open_tab("/c/{id}").texts(css(".receipt"))
      == ["Read by you · Not yet by Sam (roy@example.com)"]

    tab = ann.open_tab("/c/{id}")
    tab.resize(360, 740)
    expect tab.texts(css(".receipt"))
      == ["Read by Sam (lee@example.com) · Not yet by Sam (roy@example.com)"]
    for part in ["html", ".timeline", ".receipt"] {
      expect not tab.overflows_horizontally(css(part))
    }

    other = started(ann, ["lee"])
    _ = write(lee, other, "Hi")
    expect headings(ann, other) == ["Sam"]
  })
}

test "a name only gains its address once the reader has been there with its namesake" {
  set_time_limit(3m)
  play(() => {
    (ann, bo) = (joined_as("ann", "Ann"), joined_as("bo", "Bo"))
    (lee, roy) = (joined_as("lee", "Sam"), joined_as("roy", "Sam"))
    id = started(ann, ["bo", "lee"])
    _ = write(lee, id, "Hi")
    bo.send(Server.conversations.leave(id))
    add(ann, id, "roy")
    expect headings(ann, id) == ["Sam (lee@example.com)"] and headings(bo, id) == ["Sam"]

    remove(ann, id, roy)
    add(ann, id, "bo")
    expect headings(ann, id) == ["Sam (lee@example.com)"] and headings(bo, id) == ["Sam"]

    add(ann, id, "roy")
    expect headings(bo, id) == ["Sam (lee@example.com)"]
  })
}

test "someone who is named “You” can't pass for the reader" {
  play(() => {
    (ann, odd) = (joined_as("ann", "Ann"), joined_as("odd", "You"))
    _ = write(odd, started(odd, ["ann"]), "I'll pay")
    expect ann.open_tab("/").texts(css(".preview")) == ["You (odd@example.com): I'll pay"]
    expect odd.open_tab("/").texts(css(".preview")) == ["You: I'll pay"]
  })
}

test "capitals and spaces at the ends make no difference, but other letters do" {
  (one, other, expected) = each(
    ("Émile", " éMILE\u{a0}", ["Émile (lee@example.com)", "éMILE (roy@example.com)"]),
    (" yOu ", "ANN", ["yOu (lee@example.com)", "ANN (roy@example.com)"]),
    ("Sam", "Såm", ["Sam", "Såm"]),
  )
  play(() => {
    ann = joined_as("ann", "Ann")
    writers = [joined_as("lee", UserName(one)), joined_as("roy", UserName(other))]
    id = started(ann, ["lee", "roy"])
    for writer in writers { _ = write(writer, id, "Hi") }
    lines = ann.send(Server.history.page(id, none)).lines
    expect lines.map(it => it.author.name) == ["Ann", expected[0], expected[1]]
  })
}

// Wherever the screen says "Sam", an address has to follow.
fn expect_no_bare_sam(tab: BrowserTab) {
  expect tab.screen().contains("Sam (")
  expect not tab.screen().replace("Sam (lee@", "").replace("Sam (roy@", "").contains("Sam")
}

test "notices, quotations, lists, searches and warnings all have the address" {
  set_time_limit(3m)
  play(() => {
    (ann, lee, roy) = (joined_as("ann", "Ann"), joined_as("lee", "Sam"), joined_as("roy", "Sam"))
    id = started(lee, ["ann"])
    plan = write(lee, id, "The plan")
    add(lee, id, "roy")
    _ = write(lee, id, "See above", quoting: plan)
    _ = write(roy, id, "What plan?")

    tab = ann.open_tab("/c/{id}")
    tab.click("Quote The plan")
    expect tab.is_visible("With Sam (lee@example.com) and Sam (roy@example.com)")
    expect tab.is_visible("Sam (roy@example.com) missed this, and won't see the quotation.")
    expect tab.texts(css(".quotation strong")) == List.filled(2, "Sam (lee@example.com)")
    expect tab.texts(css(".message .avatar")) == ["S", "S", "S"]
    expect_no_bare_sam(tab)

    tab.click("Not read yet by you and Sam (lee@example.com)")
    expect tab.texts(css(".person-name")) == ["Ann", "Sam (lee@example.com)"]
    tab.press("escape")
    tab.click("Search")
    tab.type("Search this conversation", "what")
    expect tab.has_text(css(".match"), "Sam (roy@example.com) · ")
    tab.click(css(".match"))

    tab.click("More")
    tab.click("Leave conversation")
    expect tab.has_text(css("dialog"), "Only Sam (lee@example.com) can add you back.")
    tab.click("Leave")
    expect tab.is_visible("You can write again if Sam (lee@example.com) adds you back.")
    expect_no_bare_sam(tab)
  })
}

test "the host is told which of them is being removed or added back" {
  set_time_limit(3m)
  play(() => {
    (ann, _, _) = (joined_as("ann", "Ann"), joined_as("lee", "Sam"), joined_as("roy", "Sam"))
    tab = ann.open_tab("/c/{started(ann, ["lee", "roy"])}")
    tab.click("People")
    expect tab.texts(css(".roster .person-text > *"))[2..]
      == ["Sam", "lee@example.com", "Sam", "roy@example.com"]
    tab.click("Remove Sam (roy@example.com)")
    expect tab.is_visible("Remove Sam (roy@example.com)?")
    tab.click("Remove")
    tab.click("Add Sam (roy@example.com) back")
    expect tab.is_visible("Sam (roy@example.com) is back.")
  })
}

test "a message that's being quoted gains its writer's address when a namesake comes" {
  set_time_limit(3m)
  play(() => {
    (ann, lee, _) = (joined_as("ann", "Ann"), joined_as("lee", "Sam"), joined_as("roy", "Sam"))
    id = started(ann, ["lee"])
    _ = write(lee, id, "Hi")
    remove(ann, id, lee)
    tab = ann.open_tab("/c/{id}")
    tab.click("Quote Hi")
    expect tab.texts(css(".quote-preview strong")) == ["Sam"]
    add(ann, id, "roy")
    expect becomes_true(
      2s,
      () => tab.texts(css(".quote-preview strong")) == ["Sam (lee@example.com)"],
    )
  })
}

test "a long name doesn't push a long address out of sight on a phone" {
  set_time_limit(3m)
  play(() => {
    (name, address) = ("W".repeat(100), "w".repeat(60))
    (ann, twin) = (joined_as("ann", UserName(name)), joined_as(address, UserName(name)))
    id = started(twin, ["ann"])
    _ = write(ann, id, "See", quoting: write(twin, id, "Hi"))
    tab = ann.open_tab("/c/{id}")
    tab.resize(360, 740)
    tab.click(css(".mine .receipt"))
    for part in [
      "html",
      ".timeline",
      ".message:not(.mine) .byline strong",
      ".quotation",
      ".person-name",
    ] {
      expect not tab.overflows_horizontally(css(part))
    }
  })
}
