// Reading a history, writing and quoting, through the page.
import test_tabs { BrowserTab, css, open_blank_tab }
import server/scenarios { becomes_true, wait }
import ../account { joined, sign_in_by_form }
import ../conversations { add, remove, started }
import ../history { texts_of }
import ../main { play }
import ../messages { write }
import ./helpers { everyone, notices_in, say }

with scenarios, test_tabs

test "messages appear for everyone, and a quotation only for those who were there" {
  set_time_limit(3m)
  play(() => {
    (ann, bo, cy) = (joined("ann"), joined("bo"), joined("cy"))
    id = started(ann, ["bo"])
    (anns, bos) = (ann.open_tab("/c/{id}"), bo.open_tab("/c/{id}"))
    say(bos, "Cake for Cy")
    add(ann, id, "cy")
    cys = cy.open_tab("/c/{id}")
    wait(2s)

    anns.click("Quote Cake for Cy")
    expect anns.is_visible("cy missed this, and won't see the quotation.")
    say(anns, "Agreed")
    expect anns.value("Message") == "" and not anns.is_visible("Stop quoting")
    expect becomes_true(2s, () => bos.texts(css(".words")) == ["Cake for Cy", "Agreed"])
    expect bos.texts(css(".byline strong")) == ["You", "ann"]
    expect bos.texts(css(".quotation > *")) == ["You", "Cake for Cy"]
    expect becomes_true(2s, () => cys.is_visible("Quotes a message that you weren't here for"))
    expect cys.is_visible("Before you joined") and not cys.received_text().contains("Cake")
  })
}

test "a gap says when its reader was away, in their own time zone" {
  set_time_limit(3m)
  play(() => {
    (ann, bo) = (joined("ann"), joined("bo"))
    id = started(ann, ["bo"])
    _ = write(ann, id, "Hello")
    wait(10m)
    remove(ann, id, bo)
    while_away = bo.open_tab("/c/{id}")
    expect while_away.is_visible("You're away")
    expect not while_away.is_visible("Message") and not while_away.is_visible("Quote Hello")
    while_away.close()

    wait(1h)
    add(ann, id, "bo")
    tab = open_blank_tab(browser: "abroad")
    tab.set_time_zone("Pacific/Honolulu")
    tab.visit("/c/{id}")
    sign_in_by_form(tab, "bo", "a-password")
    expect tab.texts(css(".gap > *"))
      == ["You were away", "Feb 28, 2027, 11:10 PM to Mar 1, 2027, 12:10 AM"]
    expect tab.texts(css(".day")) == ["Sunday, February 28, 2027", "Monday, March 1, 2027"]
    expect notices_in(tab)
      == ["ann started the conversation with you", "ann removed you", "ann added you"]
    expect tab.is_visible("Message") and tab.is_enabled("Quote Hello")
  })
}

test "each message is sent once and in order, whatever the network does" {
  set_time_limit(3m)
  play(() => {
    ann = joined("ann")
    id = started(ann, [])
    tab = ann.open_tab("/c/{id}")
    tab.set_network(each(:lost_request(1), :lost_reply(1), :late_reply(1s), :repeat(5s)))
    say(tab, "One")
    say(tab, "Two")
    tab.press_in("Message", "enter")
    wait(20s)
    expect texts_of(ann, id) == ["One", "Two"] and tab.value("Message") == ""
  })
}

test "a message that can't be sent is kept, with the reason" {
  set_time_limit(3m)
  play(() => {
    ann = joined("ann")
    tab = ann.open_tab("/c/{started(ann, [])}")
    tab.paste("Message", "x".repeat(4_001))
    tab.click("Send")
    expect tab.has_text(css("body"), "Keep a message to 4,000 characters.")
    tab.set_network(:offline)
    say(tab, "Hello")
    expect becomes_true(2s, () => tab.is_visible("Sending: Hello"))
    wait(1m)
    expect tab.has_text(css("body"), "can't be reached") and tab.value("Message") == "Hello"
  })
}

test "a message that fails after its writer has moved on isn't lost" {
  set_time_limit(3m)
  play(() => {
    ann = joined("ann")
    tab = ann.open_tab("/c/{started(ann, [])}")
    say(tab, "Sent")
    tab.reload()
    expect tab.value("Message") == ""
    tab.set_network(:offline)
    say(tab, "Carefully chosen words")
    tab.click("Alcove")
    wait(1m)
    expect tab.has_text(css("body"), "Carefully chosen words")
  })
}

test "a stranger who opens the address is told only that it wasn't found" {
  set_time_limit(3m)
  play(() => {
    id = started(joined("ann"), [], "Surprise party")
    tab = joined("mal").open_tab("/c/{id}")
    expect tab.is_visible("We couldn't find that conversation.")
    expect not tab.received_text().contains("Surprise party")
  })
}

test "a long name and a long word both fit on a phone" {
  set_time_limit(3m)
  play(() => {
    (ann, _) = (joined("ann"), joined("bo"))
    id = started(ann, ["bo"], "W".repeat(60))
    _ = write(ann, id, "See", quoting: write(ann, id, "W".repeat(400)))
    tab = ann.open_tab("/c/{id}")
    tab.resize(360, 740)
    for part in ["html", ".timeline"] { expect not tab.overflows_horizontally(css(part)) }
    expect tab.bounding_box(css("h1")).width > 140.0
  })
}

// Each message, after its writer and its time if those are in sight.
fn with_headings(tab: BrowserTab) -> Text {
  tab.texts(css(".message :is(.byline:not(.sr-only) > *, .bubble)")).join(" ")
}

test "messages in quick succession share a heading, unless one was taken back" {
  set_time_limit(3m)
  play(() => {
    (ann, bo, _, _) = everyone()
    id = started(bo, ["ann"])
    _ = write(bo, id, "One")
    wait(4m)
    two = write(bo, id, "Two")
    wait(4m)
    _ = write(bo, id, "Three")
    wait(6m)
    _ = write(bo, id, "Four")
    tab = ann.open_tab("/c/{id}")
    expect with_headings(tab) == "Bo 9:00 AM One Two Three Bo 9:14 AM Four"

    bo.send(Server.messages.take_back(id, two))
    wait(2s)
    expect with_headings(tab)
      == "Bo 9:00 AM One Bo 9:04 AM Message taken back Bo 9:08 AM Three Bo 9:14 AM Four"
  })
}
