// The replies to a message, through the page.
import test_server
import test_tabs { BrowserTab, css }
import server/scenarios { becomes_true, wait }
import ../account { joined, joined_as }
import ../conversations { started }
import ../history { lines_of }
import ../main { play }
import ../messages { all_shown_to, reword, write, write_notes }
import ../receipts { unread_count }
import ./helpers { everyone, is_in_view, open_phone, say }

with scenarios, test_tabs

// The words of each message that has a count, and then its count.
fn counts(tab: BrowserTab) -> List<Text> {
  tab.texts(css(".message:has(.reply-count) :is(.words, .reply-count)"))
}

// This first lets the others' changes arrive, since the page ignores a click on what has just
// moved.
fn open_replies(tab: BrowserTab, message: Int) {
  wait(2s)
  tab.click(css("#line-{message} .reply-count"))
}

fn listed(tab: BrowserTab) -> List<Text> { tab.texts(css(".replies .quoted-words")) }

test "a count and its list keep up as replies are sent, corrected and taken back" {
  set_time_limit(3m)
  play(() => {
    (ann, bo, cy, _) = everyone()
    id = started(ann, ["bo", "cy"])
    question = write(ann, id, "Who can drive?")
    (anns, bos, cys) = (ann.open_tab("/c/{id}"), bo.open_tab("/c/{id}"), cy.open_tab("/c/{id}"))
    expect counts(anns) == []
    bos.click("Quote Who can drive?")
    say(bos, "I can")
    for tab in [anns, bos, cys] {
      expect becomes_true(2s, () => counts(tab) == ["Who can drive?", "1 reply"])
    }

    i_can = lines_of(bo, id)[2].position
    wait(1m)
    _ = write(cy, id, "Nice weather")
    me_too = write(cy, id, "Me too", quoting: question)
    open_replies(anns, question)
    expect counts(anns) == ["Who can drive?", "2 replies"]
    expect anns.texts(css(".replies .match > *"))
      == ["Bo · Mar 1, 2027, 9:00 AM", "I can", "Cy · Mar 1, 2027, 9:01 AM", "Me too"]

    thanks = write(ann, id, "Thanks", quoting: i_can)
    wait(2s)
    expect counts(bos) == ["Who can drive?", "2 replies", "I can", "1 reply"]
    _ = write(ann, id, "One more, please", quoting: question)
    wait(2s)
    expect counts(bos) == ["Who can drive?", "3 replies", "I can", "1 reply"]

    wait(1m)
    _ = reword(bo, id, i_can, "I can, after 5")
    friday = reword(ann, id, question, "Who can drive on Friday?")
    _ = write(cy, id, "Friday works", quoting: friday)
    open_replies(bos, question)
    for tab in [anns, bos] {
      expect counts(tab) == ["Who can drive on Friday?", "4 replies", "I can, after 5", "1 reply"]
      expect listed(tab) == ["I can, after 5", "Me too", "One more, please", "Friday works"]
    }

    expect bos.texts(css(".replies small"))[0] == "You · Mar 1, 2027, 9:00 AM"
    cy.send(Server.messages.take_back(id, me_too))
    wait(2s)
    expect counts(bos)[1] == "3 replies" and bos.texts(css(".replies h2")) == ["3 replies"]
    expect listed(bos).size == 3 and not bos.screen().contains("Me too")

    ann.send(Server.messages.take_back(id, thanks))
    wait(2s)
    expect counts(bos) == ["Who can drive on Friday?", "3 replies"]
    ann.send(Server.messages.take_back(id, question))
    wait(2s)
    expect counts(bos) == [] and listed(bos) == []
    expect bos.is_visible("There's nothing to show any more.")
    bos.click("Close")
    expect bos.texts(css(".words"))
      == ["I can, after 5", "Nice weather", "One more, please", "Friday works"]
  })
}

test "on a phone, a reply leads far down the history, and leaves the draft and what's unread" {
  set_time_limit(3m)
  play(() => {
    (ann, bo, _, _) = everyone()
    id = started(ann, ["bo", "cy"])
    question = write(ann, id, "Who can drive?")
    write_notes(bo, id, 1, 300)
    _ = write(bo, id, "I can", quoting: question)
    before = [all_shown_to(ann, id), all_shown_to(bo, id)]

    tab = open_phone(id)
    tab.type("Message", "half a thought")
    tab.tap("Search")
    tab.type("Search this conversation", "drive")
    tab.tap(css(".match"))
    expect is_in_view(tab, "Who can drive?")
    tab.tap("1 reply")
    tab.tap(css(".replies .quoted-words", text: "I can"))
    expect is_in_view(tab, "I can") and tab.count(css(".replies")) == 0
    expect tab.is_visible("301 unread messages") and tab.value("Message") == "half a thought"
    expect unread_count(ann) == 301 and [all_shown_to(ann, id), all_shown_to(bo, id)] == before
  })
}

test "a list has the last 50 replies, and stays open when they push its message off the page" {
  set_time_limit(3m)
  play(() => {
    (ann, bo, _, _) = everyone()
    id = started(ann, ["bo", "cy"])
    question = write(ann, id, "Who can drive?")
    write_notes(bo, id, 1, 1, quoting: question)
    tab = ann.open_tab("/c/{id}")
    open_replies(tab, question)
    write_notes(bo, id, 2, 50, quoting: question)
    wait(2s)
    expect listed(tab).size == 50 and not tab.screen().contains("Showing the last")

    write_notes(bo, id, 51, 60, quoting: question)
    wait(2s)
    expect counts(tab) == [] and listed(tab) == List.filled_by(50, i => "Note {11 + i}.")
    expect tab.is_visible("Showing the last 50 of 60")
    tab.click("Close")
    tab.click("Show earlier messages")
    expect counts(tab) == ["Who can drive?", "60 replies"]
  })
}

test "a reply that's on the page is scrolled to each time, and an unsent quotation stays" {
  set_time_limit(3m)
  play(() => {
    (ann, bo, _, _) = everyone()
    id = started(ann, ["bo"])
    question = write(ann, id, "Who can drive?")
    write_notes(bo, id, 1, 19)
    _ = write(bo, id, "Note 20.", quoting: question)
    write_notes(bo, id, 21, 40)

    tab = ann.open_tab("/c/{id}")
    tab.click("Quote Note 40.")
    for _ in 0..2 {
      tab.click(css(".timeline .quotation"))
      expect is_in_view(tab, "Who can drive?") and not is_in_view(tab, "Note 20.")
      open_replies(tab, question)
      tab.click(css(".replies .match"))
      wait(1s)
      expect is_in_view(tab, "Note 20.") and not is_in_view(tab, "Who can drive?")
    }

    expect tab.texts(css(".quote-preview .quoted-words")) == ["Note 40."]
      and unread_count(ann) == 40
  })
}

test "a long name and long replies fit on a phone" {
  set_time_limit(3m)
  play(() => {
    (ann, bo) = (joined("ann"), joined_as("bo", "W".repeat(100)))
    id = started(ann, ["bo"])
    question = write(ann, id, "Who can drive?")
    for _ in 0..12 { _ = write(bo, id, "M".repeat(4_000), quoting: question) }
    tab = open_phone(id)
    tab.tap("12 replies")
    expect listed(tab) == List.filled(12, "{"M".repeat(240)}…")
    for part in ["html", ".replies", ".replies ol"] {
      expect not tab.overflows_horizontally(css(part))
    }
  })
}

test "a count agrees with the list that it opens, even on a screen that has fallen behind" {
  set_time_limit(3m)
  play(() => {
    (ann, bo, _, _) = everyone()
    id = started(ann, ["bo"])
    question = write(ann, id, "Who can drive?")
    oops = write(bo, id, "PIN 4821", quoting: question)
    tab = ann.open_tab("/c/{id}")
    open_replies(tab, question)
    tab.click("Close")
    wait(2s)

    // The call that's already waiting for a change gets this one, and those after it are lost.
    tab.set_network(:lost_request(test_server.every_time), only: "/_calls/live")
    _ = write(bo, id, "Hello")
    wait(2s)
    bo.send(Server.messages.take_back(id, oops))
    _ = (write(bo, id, "I can", quoting: question), write(bo, id, "After 5", quoting: question))
    wait(1s)
    expect counts(tab) == ["Who can drive?", "1 reply"]
    tab.click("1 reply")
    expect listed(tab) == ["I can", "After 5"] and counts(tab) == ["Who can drive?", "2 replies"]
    expect not tab.screen().contains("4821")
  })
}

test "someone who is out can follow the replies that they saw, to the middle of a long history" {
  set_time_limit(3m)
  play(() => {
    (ann, bo, _, _) = everyone()
    id = started(ann, ["bo"])
    question = write(ann, id, "Who can drive?")
    write_notes(ann, id, 1, 209)
    _ = write(ann, id, "Note 210.", quoting: question)
    write_notes(ann, id, 211, 300)

    bo.send(Server.conversations.leave(id))
    _ = write(ann, id, "Not Bo, then", quoting: question)
    tab = bo.open_tab("/c/{id}?show={question}")
    open_replies(tab, question)
    expect counts(tab) == ["Who can drive?", "1 reply"] and listed(tab) == ["Note 210."]
    tab.click(css(".replies .match"))
    wait(1s)
    expect is_in_view(tab, "Note 210.") and not tab.received_text().contains("Not Bo")
  })
}
