// Getting away from a host, through the page.
import test_tabs { BrowserTab, css }
import server/scenarios { TestClient, kill, start, wait }
import ../account { joined_as }
import ../blocks { block }
import ../conversations { add, remove, started }
import ../history { lines_of, texts_of }
import ../inbox
import ../main { play }
import ../messages { write }
import ./helpers { everyone, notices_in, roster }

with scenarios, test_tabs

const nobody_there =
  "Nobody can be reached here at bo@example.com. Check the address, or ask them to join."

fn titles_under(tab: BrowserTab, filter: Str) -> List<Text> {
  tab.click(filter)
  tab.texts(css(".summary strong"))
}

test "blocking a host clears a flood from the list and keeps him away, until he's unblocked" {
  set_time_limit(5m)
  play(() => {
    (ann, bo) = (joined_as("ann", "Ann"), joined_as("bo", "Bo"))
    (cy, mal) = (joined_as("cy", "Cy"), joined_as("mal", "Mal"))
    family = started(ann, ["bo"], "Family")
    _ = (write(ann, family, "One"), write(ann, family, "Two"))
    first = started(mal, ["bo"], "First")
    for _ in 0..1_998 { _ = started(mal, ["bo"], "Spam") }
    last = started(mal, ["bo"], "Last")
    _ = write(mal, first, "Hey")

    tab = bo.open_tab("/c/{last}")
    for control in ["More", "Leave and block", "Leave and block"] { tab.click(control) }
    expect titles_under(tab, "Past") == [] and titles_under(tab, "Unread") == ["Family"]
    expect titles_under(tab, "All") == ["Family"] and tab.title() == "(2) Last · Alcove"
    tab.type("Find a conversation", "first")
    expect tab.is_visible("No conversation here has that name.")
    tab.close()
    expect lines_of(mal, first).size == 2

    kill()
    start([])
    mals = mal.open_tab("/c/{last}")
    expect notices_in(mals) == ["You started the conversation with Bo", "Bo left"]
    mals.click("People")
    mals.click("Add Bo back")
    expect mals.has_text(css("body"), nobody_there)
    mals.close()
    expect started(mal, ["cy", "bo"]) fails e and e.message == nobody_there
    expect cy.send(Server.inbox.list()).summaries.is_empty()

    shared = started(ann, ["bo", "mal"], "Shared")
    _ = (write(bo, shared, "From Bo"), write(mal, shared, "From Mal"))
    for reader in [bo, mal] { expect texts_of(reader, shared) == ["From Bo", "From Mal"] }
    expect bo.send(Server.inbox.list()).summaries.map(it => it.title) == ["Shared", "Family"]

    _ = (write(mal, first, "Hey again"), write(mal, last, "Missed"))
    expect_unblocking_restores(bo)
    add(mal, last, "bo")
    expect texts_of(bo, last).is_empty()
  })
}

fn expect_unblocking_restores(bo: TestClient) {
  tab = bo.open_tab("/account")
  expect tab.texts(css(".blocked .person-text > *")) == ["Mal", "mal@example.com"]
  tab.click("Unblock Mal (mal@example.com)")
  expect tab.is_visible("You haven't blocked anyone.")

  oldest = bo.send(Server.inbox.list(:every_one, "", 100))
  expect oldest.number * 50 + oldest.summaries.size == 2_002
  expect titles_under(tab, "Unread") == ["First", "Shared", "Family"]
  expect tab.texts(css(".count")) == ["2 unread", "1 unread", "2 unread"]
  expect titles_under(tab, "Past") == ["Last"] and tab.texts(css(".preview")) == ["You left"]
}

test "someone who is out is asked before they block, and a host is offered neither way" {
  set_time_limit(3m)
  play(() => {
    (bo, mal) = (joined_as("bo", "Bo"), joined_as("mal", "Mal"))
    id = started(mal, ["bo"])
    remove(mal, id, bo)
    tab = bo.open_tab("/c/{id}")
    tab.click("More")
    tab.click("Block")
    expect tab.has_text(css("dialog"), "Mal won't be able to add you to any conversation.")
    tab.click("Cancel")
    expect titles_under(tab, "All") == ["Trip"]

    for control in ["More", "Block", "Block"] { tab.click(control) }
    expect titles_under(tab, "All") == [] and not tab.is_visible("More")
    expect tab.has_text(css(".way-back"), "You've blocked Mal")
    expect notices_in(tab)[1..] == ["Mal removed you"]

    mals = mal.open_tab("/c/{id}")
    mals.click("More")
    expect not mals.is_visible("Leave and block")
    mals.click("Leave conversation")
    mals.click("Leave")
    expect mals.is_visible("Rejoin") and not mals.is_visible("More")
  })
}

test "a host can't stop a block by removing its maker, or adding them back, as they make it" {
  set_time_limit(3m)
  (was_in, is_already_asked) = (each(true, false), each(true, false))
  play(() => {
    (bo, mal) = (joined_as("bo", "Bo"), joined_as("mal", "Mal"))
    id = started(mal, ["bo"])
    if not was_in { remove(mal, id, bo) }
    tab = bo.open_tab("/c/{id}")
    tab.click("More")
    if is_already_asked {
      tab.click(if was_in { "Leave and block" } else { "Block" })
    }

    if was_in { remove(mal, id, bo) } else { add(mal, id, "bo") }
    wait(2s)
    if not is_already_asked {
      tab.click(if was_in { "Block" } else { "Leave and block" })
    }

    tab.click(css("dialog .danger"))
    expect tab.has_text(css(".way-back"), "You've blocked Mal")
  })
}

test "a press of “Add back” that's already on its way is refused once there's a block" {
  set_time_limit(3m)
  play(() => {
    (bo, mal) = (joined_as("bo", "Bo"), joined_as("mal", "Mal"))
    id = started(mal, ["bo"])
    remove(mal, id, bo)
    tab = mal.open_tab("/c/{id}")
    tab.click("People")
    tab.set_network(:late_request(1500ms))
    tab.click("Add Bo back")
    block(bo, id)
    wait(3s)
    expect tab.has_text(css("body"), nobody_there)
    expect not bo.send(Server.conversations.details(id)).is_present
  })
}

test "someone who has blocked a host can leave her other conversation, and is told the way back" {
  set_time_limit(3m)
  play(() => {
    (ann, bo, _, _) = everyone()
    trip = started(ann, ["bo", "cy"], "Trip")
    block(bo, started(ann, ["bo"], "Other"))
    tab = bo.open_tab("/c/{trip}")
    tab.click("More")
    expect tab.texts(css("[role=menuitem]")) == ["Leave conversation"]
    tab.click("Leave conversation")
    expect tab.has_text(
      css("dialog"),
      "Only Ann can add you back, and only once you've unblocked them.",
    )

    tab.click("Leave")
    tab.click("People")
    expect roster(tab) == ["In it when you left", "Ann", "Host", "Cy"]
  })
}
