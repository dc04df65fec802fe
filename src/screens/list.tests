// The list of conversations, and starting one.
import test_tabs { css }
import server/scenarios { becomes_true, wait }
import ../account { joined, signed_in }
import ../conversations { Title, remove, started }
import ../inbox
import ../main { play }
import ../messages { write, write_notes }

with scenarios, test_tabs

test "the list has each conversation's last line and unread count, and can be narrowed" {
  play(() => {
    (ann, bo) = (joined("ann"), joined("bo"))
    (trip, books) = (started(ann, ["bo"], "Trip"), started(ann, ["bo"], "Books"))
    _ = (write(ann, trip, "One"), write(bo, trip, "Mine"), write(ann, trip, "Two"))
    _ = write(ann, books, "Goodbye")
    remove(ann, books, bo)
    _ = write(ann, books, "Missed")
    _ = started(bo, [], "Notes")

    tab = bo.open_tab("/")
    expect tab.texts(css(".summary strong")) == ["Notes", "Books", "Trip"]
    expect tab.texts(css(".preview"))
      == ["You started the conversation", "ann removed you", "ann: Two"]
    expect tab.texts(css(".count")) == ["1 unread", "2 unread"]
    expect tab.title() == "(3) Conversations · Alcove"

    tab.click("Past")
    expect tab.texts(css(".summary strong")) == ["Books"]
    tab.click("Unread")
    expect tab.texts(css(".summary strong")) == ["Books", "Trip"]
    tab.type("Find a conversation", "TR")
    expect tab.texts(css(".summary strong")) == ["Trip"]
  })
}

test "a new conversation appears by itself, and a hidden tab's title keeps count" {
  play(() => {
    (ann, tab) = (joined("ann"), joined("bo").open_tab("/"))
    expect tab.is_visible("You have no conversations yet.")
    id = started(ann, ["bo"])
    expect becomes_true(2s, () => tab.is_visible("ann started the conversation with you"))
    tab.hide()
    _ = write(ann, id, "Hello")
    wait(35s)
    expect tab.title() == "(1) Conversations · Alcove"
  })
}

test "what a screen is sent stops growing, however many conversations a stranger starts" {
  set_time_limit(5m)
  path: Text = each("/", "/new", "/account", "/people")
  play(() => {
    (admin, stranger) = (signed_in("admin"), joined("mal"))
    var totals = List<Int>()  // Each has all that the browser has been sent so far.
    for count in [0, 100, 100] {
      for _ in 0..count { _ = started(stranger, ["admin"], "Spam") }
      tab = admin.open_tab(path)
      totals.push(tab.received_text().size)
      tab.close()
    }

    expect totals[2] - totals[1] <= totals[1] - totals[0]
  })
}

test "a long list has pages, and its filters, its search and the title's count cover them all" {
  set_time_limit(3m)
  play(() => {
    (ann, bo) = (joined("ann"), joined("bo"))
    _ = write(ann, started(ann, ["bo"], "Trip"), "Hello")
    remove(ann, started(ann, ["bo"], "Books"), bo)
    for number in 1..=50 {
      wait(1s)
      _ = started(ann, ["bo"], Title.of("Chat {number}") else panic("that's short enough"))
    }

    tab = bo.open_tab("/")
    expect tab.texts(css(".summary strong")) == List.filled_by(50, i => "Chat {50 - i}")
    expect tab.title() == "(1) Conversations · Alcove" and tab.is_disabled("Newer")
    tab.click("Older")
    expect tab.texts(css(".summary strong")) == ["Books", "Trip"] and tab.is_disabled("Older")
    tab.click("Newer")
    expect tab.count(css(".summary")) == 50

    tab.click("Unread")
    expect tab.texts(css(".summary strong")) == ["Trip"] and not tab.is_visible("Older")
    tab.click("Past")
    expect tab.texts(css(".summary strong")) == ["Books"]
    tab.click("All")
    tab.click("Older")
    tab.type("Find a conversation", "t")
    expect tab.is_visible("Page 1") and tab.is_visible("Chat 50")
    tab.type("Find a conversation", "trip")
    expect tab.texts(css(".summary strong")) == ["Trip"]
  })
}

test "a conversation is started once, and opened, whatever the network does" {
  set_time_limit(3m)
  play(() => {
    tab = joined("ann").open_tab("/new")
    tab.type("Name", "Trip")
    tab.set_network(each(:lost_request(1), :lost_reply(1), :repeat(5s)))
    tab.click("Start")
    wait(20s)
    expect tab.texts(css(".summary strong, h1")) == ["Trip", "Trip"]
  })
}

test "a filter that leaves nothing says why" {
  play(() => {
    (ann, _) = (joined("ann"), joined("bo"))
    write_notes(ann, started(ann, ["bo"]), 1, 21)
    tab = ann.open_tab("/")
    tab.click("Unread")
    expect tab.is_visible("You're all caught up.")
    tab.click("Past")
    expect tab.is_visible("Conversations that you're no longer in are listed here.")
  })
}
