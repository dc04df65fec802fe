// Receipts, unread counts and marking read, through the page.
import test_tabs { css }
import server/scenarios { becomes_true, wait }
import ../account { joined }
import ../conversations { add, remove, started }
import ../history
import ../main { play }
import ../messages { write, write_notes }
import ../receipts { unread_count }
import ./helpers { is_in_view, say }

with scenarios, test_tabs

test "each message says who has read it, and follows them as they do" {
  set_time_limit(3m)
  play(() => {
    (ann, bo, cy, _) = (joined("ann"), joined("bo"), joined("cy"), joined("di"))
    id = started(ann, [])
    _ = write(ann, id, "Alone")
    for name in ["bo", "cy"] { add(ann, id, name) }
    bo.send(Server.messages.mark_read(id, write(ann, id, "With Cy")))
    remove(ann, id, cy)
    add(ann, id, "di")
    _ = write(bo, id, "With Di")

    tab = ann.open_tab("/c/{id}")
    expect tab.texts(css(".receipt"))
      == ["Only you were here", "Read by bo · Not yet by cy", "Not read yet by you and di"]
    tab.click("Read by bo · Not yet by cy")
    expect tab.texts(css(".roster :is(h3, .person-text > *)"))
      == ["Read by", "bo", "Not read yet by", "cy", "No longer in the conversation"]

    cy.open_tab("/c/{id}").click("Mark as read")
    expect becomes_true(2s, () => tab.texts(css(".by-all")) == ["Read by all · bo and cy"])
  })
}

test "a long list of names is cut short, with a count of the rest" {
  set_time_limit(3m)
  play(() => {
    (ann, guests) = (joined("ann"), ["bo", "cy", "di", "ed", "flo"])
    for name in guests { _ = joined(name) }
    id = started(ann, guests)
    _ = write(ann, id, "Hello")
    expect ann.open_tab("/c/{id}").is_visible("Not read yet by bo, cy, di, and 2 others")
  })
}

test "opening a conversation leaves it unread, but the button or a reply marks it" {
  set_time_limit(3m)
  play(() => {
    (ann, bo) = (joined("ann"), joined("bo"))
    id = started(ann, ["bo"])
    bo.send(Server.messages.mark_read(id, write(ann, id, "One")))
    _ = (write(ann, id, "Two"), write(ann, id, "Three"))

    tab = bo.open_tab("/c/{id}")
    expect tab.is_visible("2 unread messages") and unread_count(bo) == 2
    expect tab.texts(css(".first-unread .words")) == ["Two"]
    if each(true, false) { tab.click("Mark as read") } else { say(tab, "Got it") }
    expect tab.count(css(".count, .first-unread, .unread-bar")) == 0 and unread_count(bo) == 0
  })
}

test "a press that arrives late marks only what was shown, and undoes nothing" {
  set_time_limit(3m)
  play(() => {
    (ann, bo) = (joined("ann"), joined("bo"))
    id = started(ann, ["bo"])
    _ = write(ann, id, "One")
    tab = bo.open_tab("/c/{id}")
    tab.set_network(:late_request(1500ms))
    tab.click("Mark as read")
    (second, _) = (write(ann, id, "Two"), write(ann, id, "Three"))
    has_read_elsewhere = each(false, true)
    if has_read_elsewhere { bo.send(Server.messages.mark_read(id, second)) }

    if not has_read_elsewhere { expect unread_count(bo) == 3 }
    wait(5s)
    expect unread_count(bo) == if has_read_elsewhere { 1 } else { 2 }
  })
}

test "a reply doesn't mark messages that its writer's screen never had" {
  set_time_limit(3m)
  play(() => {
    (ann, bo) = (joined("ann"), joined("bo"))
    id = started(ann, ["bo"])
    write_notes(ann, id, 1, 51)
    tab = bo.open_tab("/c/{id}")
    expect not tab.texts(css(".words")).has("Note 1.")
    say(tab, "I'll catch up tonight")
    expect unread_count(bo) == 51

    tab.click("Mark as read")
    expect unread_count(bo) == 0
  })
}

// A screen has 200 lines, so one that starts at message 3 leaves some out at each end.
test "wherever a screen starts, a reply or “Mark these” marks nothing but what it has" {
  set_time_limit(5m)
  (read_count, first_shown, is_reply) = (each(1, 2), each(2, 3), each(false, true))
  play(() => {
    (ann, bo) = (joined("ann"), joined("bo"))
    id = started(ann, ["bo"])
    write_notes(ann, id, 1, 205)
    lines = bo.send(Server.history.page(id, 0)).lines
    bo.send(Server.messages.mark_read(id, lines[read_count].position))

    tab = bo.open_tab("/c/{id}?start={lines[first_shown].position}")
    shown = tab.texts(css(".words"))
    if is_reply {
      say(tab, "Noted")
    } else if tab.is_visible("Mark these as read") {
      tab.click("Mark these as read")
    }

    unread = List.filled_by(205 - read_count, i => "Note {read_count + 1 + i}.")
    marked = unread[..unread.size - unread_count(bo)]
    expect marked.filter(it => not shown.has(it)) == []
    expect not shown.has(unread[marked.size])  // It went as far as it could.
  })
}

test "a reply to the first unread message leaves those below it unread" {
  set_time_limit(3m)
  play(() => {
    (ann, bo) = (joined("ann"), joined("bo"))
    id = started(ann, ["bo"])
    write_notes(ann, id, 1, 40)
    tab = bo.open_tab("/c/{id}")
    tab.click("40 unread messages")
    expect is_in_view(tab, "Note 1.")
    say(tab, "About the first")
    expect unread_count(bo) == 40
  })
}
