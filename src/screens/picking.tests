// Choosing people, in "New conversation" and "Add people".
import test_tabs { BrowserTab, css }
import server/scenarios { TestClient, wait }
import ../account { joined, joined_as }
import ../blocks { block, lift_block }
import ../conversations { started }
import ../history { lines_of }
import ../inbox
import ../main { play }
import ./helpers { everyone }

with scenarios, test_tabs

fn offered(tab: BrowserTab) -> List<Text> { tab.texts(css("[role=option] .person-text > *")) }

fn titles(person: TestClient) -> List<Text> {
  person.send(Server.inbox.list()).summaries.map(it => it.title)
}

// The addresses of those who are in the conversation that the tab has open.
fn people_in(host: TestClient, tab: BrowserTab) -> List<Text> {
  id = Text(tab.address().strip_prefix("/c/") else panic("no conversation is open"))
  host.send(Server.conversations.details(id)).present.map(it => it.email)
}

test "a friend who has left is offered, someone who is blocked isn't, and a name has to be picked" {
  set_time_limit(3m)
  play(() => {
    (ann, bo, cy, _) = everyone()
    bo.send(Server.conversations.leave(started(cy, ["ann", "bo"])))
    stranger = joined_as("mal", "Bo")
    strangers = started(stranger, ["ann"])
    tab = ann.open_tab("/new")
    tab.type("People", "Bo")
    expect offered(tab) == ["Bo", "bo@example.com", "Bo", "mal@example.com"]

    tab.type("People", "")
    block(ann, strangers)
    wait(2s)
    tab.type("People", "Bo")
    expect offered(tab) == ["Bo", "bo@example.com"]
    tab.type("Name", "Private")
    tab.click("Start")
    expect tab.has_text(css("form"), "Pick “Bo” from the suggestions, or type their whole address.")
    expect tab.value("People") == "Bo" and tab.value("Name") == "Private"
    for person in [ann, bo, cy, stranger] { expect not titles(person).has("Private") }

    tab.click("People")
    tab.click(css("[role=option]"))
    expect tab.texts(css(".chip")) == ["Bo (bo@example.com) ×"]
    tab.click("Start")
    expect people_in(ann, tab) == ["ann@example.com", "bo@example.com"]

    tab.click("People")
    tab.type("Add people", "Cy")
    tab.click("Add")
    expect tab.has_text(css("dialog form"), "Pick “Cy” from the suggestions")
    expect tab.value("Add people") == "Cy" and people_in(ann, tab).size == 2
    for words in ["mal", "mal@example.com"] {
      tab.type("Add people", words)
      expect offered(tab) == []
    }

    tab.click("Add")
    expect people_in(ann, tab) == ["ann@example.com", "bo@example.com", "mal@example.com"]

    tab.click("Remove Bo (mal@example.com)")
    tab.click("Remove")
    tab.click("Add Bo (mal@example.com) back")
    expect people_in(ann, tab).has("mal@example.com")
  })
}

// The ways to get text into the picker without picking a suggestion.
type Entering = typing | typing_a_comma | tabbing_away | escape_and_enter | pasting | pasting_a_list

fn enter(tab: BrowserTab, field: Str, way: Entering, words: Str) {
  match way {
    :typing => tab.type(field, words)
    :typing_a_comma => {
      tab.type(field, words)
      tab.paste(field, ",")
    }
    :tabbing_away => {
      tab.type(field, words)
      tab.press("tab")
    }
    :escape_and_enter => {
      tab.type(field, words)
      if tab.count(css("[role=option]")) > 0 { tab.press("escape") }
      tab.press("enter")
    }
    :pasting => tab.paste(field, words)
    :pasting_a_list => tab.paste(field, "{words}, ann@example.com")
  }
}

test "with nobody picked, an address brings in its owner, and a name is refused and kept" {
  set_time_limit(5m)
  (field, button) = each(("People", "Start"), ("Add people", "Add"))
  play(() => {
    (ann, bo, _, _) = everyone()
    strangers = [joined_as("mal", "Cy"), joined_as("max", "bo@example.com")]
    for stranger in strangers { _ = started(stranger, ["ann"]) }
    for way in Entering.all {
      for words in ["Cy", "ma", "bo@example.com"] {
        tab = ann.open_tab(
          if button == "Add" { "/c/{started(ann, [], "Private")}" } else { "/new" }
        )
        if button == "Add" { tab.click("People") } else { tab.type("Name", "Private") }
        bos_before = titles(bo).size
        enter(tab, field, way, words)
        tab.click(button)
        for stranger in strangers { expect titles(stranger) == ["Trip"] }
        if words.has('@') {
          expect titles(bo).size == bos_before + 1
        } else {
          expect tab.has_text(css("form:has(.picker)"), "from the suggestions")
          expect (tab.texts(css(".chip")) + [tab.value(field)]).any(it => it.starts_with(words))
        }

        tab.close()
      }
    }
  })
}

test "people are picked by name or by address, and a wrong address is explained" {
  play(() => {
    (ann, _, _) = (joined("ann"), joined("bo"), joined("cy"))
    _ = started(ann, ["bo"])
    tab = ann.open_tab("/new")
    tab.type("Name", "Books")
    tab.type("People", "o@example.com")
    expect tab.count(css("[role=option]")) == 0
    tab.type("People", "b")
    tab.click(css("[role=option]"))
    tab.type("People", "sy@example.com,")
    tab.click("Start")
    expect tab.has_text(css("form"), "Nobody can be reached here at sy@example.com.")

    tab.click("sy@example.com")
    tab.type("People", "cy@example.com")
    tab.click("Start")
    expect tab.address().starts_with("/c/")
    tab.visit("/")
    expect tab.is_visible("You started the conversation with bo and cy")
  })
}

test "Enter takes an address as it was typed, though a contact's begins with it" {
  play(() => {
    (ann, stranger) = (joined("ann"), joined("bo"))
    _ = started(stranger, ["ann"])
    tab = ann.open_tab("/new")
    tab.type("Name", "Secrets")
    tab.type("People", "bo@example.co")
    tab.press_in("People", "enter")
    tab.click("Start")
    expect stranger.send(Server.inbox.list()).summaries.map(it => it.title) == ["Trip"]
    expect tab.has_text(css("form"), "Nobody can be reached here at bo@example.co.")
  })
}

test "someone who is picked by name is shown with their address, since anyone can use any name" {
  play(() => {
    ann = joined("ann")
    _ = started(joined("bo"), ["ann"])
    tab = ann.open_tab("/new")
    tab.type("People", "bo")
    tab.press_in("People", "enter")
    expect tab.has_text(css(".picker"), "bo (bo@example.com)")
  })
}

fn offered_names(tab: BrowserTab, field: Str, words: Str) -> List<Text> {
  tab.type(field, "")
  wait(2s)
  tab.type(field, words)
  tab.texts(css("[role=option] .person-name"))
}

test "suggestions go by name, and leave out whoever is in it already or is blocked" {
  set_time_limit(3m)
  play(() => {
    (ann, bo, _, _) = everyone()
    _ = (joined_as("zed", "bea"), joined_as("bob", "Bob"))
    _ = started(ann, ["zed", "bob", "cy"], "Old")
    (trip, bos) = (started(ann, ["bob"], "Trip"), started(bo, ["ann"], "Bo's"))
    tab = ann.open_tab("/new")
    expect offered_names(tab, "People", "b") == ["bea", "Bo", "Bob"]

    tab.visit("/c/{trip}")
    tab.click("People")
    tab.click("Add")
    expect tab.is_visible("Choose someone to add.") and lines_of(ann, trip).size == 1
    expect offered_names(tab, "Add people", "b") == ["bea", "Bo"]
    block(ann, bos)
    expect offered_names(tab, "Add people", "b") == ["bea"]
    lift_block(ann, bo)
    expect offered_names(tab, "Add people", "b") == ["bea", "Bo"]
  })
}

test "someone who has blocked the host is still offered, and is refused as if he had no account" {
  set_time_limit(3m)
  play(() => {
    (ann, bo, _, _) = everyone()
    block(bo, started(ann, ["bo"], "Old"))
    tab = ann.open_tab("/new")
    tab.type("Name", "Again")
    expect offered_names(tab, "People", "Bo") == ["Bo"]
    tab.press_in("People", "enter")
    tab.click("Start")
    expect tab.is_visible(
      "Nobody can be reached here at bo@example.com. Check the address, or ask them to join."
    )
    expect tab.texts(css(".chip")) == ["Bo (bo@example.com) ×"] and titles(ann) == ["Old"]
  })
}
