// Taking a message back, through the page.
import test_tabs { BrowserTab, css }
import server/scenarios { becomes_true, kill, start, wait }
import ../conversations { add, started }
import ../history { messages_in, lines_of, texts_of }
import ../main { play }
import ../messages { reword, write, write_notes }
import ../receipts { unread_count }
import ./helpers { choose, everyone, open_phone, open_row, say }

with scenarios, test_tabs

fn take_back(tab: BrowserTab, words: Str) {
  choose(tab, words, "Take back")
  tab.click("Take it back")
  wait(2s)
}

test "every wording goes for everyone, in or out, and what was hidden stays hidden" {
  set_time_limit(3m)
  play(() => {
    (ann, bo, cy, di) = everyone()
    id = started(ann, ["bo", "cy"])
    plan = write(ann, id, "We leave at 6")
    cy.send(Server.conversations.leave(id))
    add(ann, id, "di")
    seven = reword(ann, id, plan, "We leave at 7")
    bo.send(Server.messages.mark_read(id, seven))
    cy.send(Server.messages.mark_read(id, plan))
    add(ann, id, "cy")
    _ = (write(bo, id, "Fine", quoting: seven), reword(ann, id, plan, "We leave at 8"))
    for leaver in [cy, ann] { leaver.send(Server.conversations.leave(id)) }
    wait(1h)
    anns = ann.open_tab("/c/{id}")
    take_back(anns, "We leave at 8")
    received_before = anns.received_text().size  // That has all that her browser was ever sent.
    anns.close()
    kill()
    start([])

    (gone, hidden) =
      ("Quotes a message that was taken back", "Quotes a message that you weren't here for")
    for (reader, place, corrections, quotation, unread) in [
      (ann, "You", "You corrected a message,You corrected a message", gone, 1),
      (bo, "Ann", "Ann corrected a message,Ann corrected a message", gone, 0),
      (cy, "Ann", "Ann corrected a message", hidden, 1),
      (di, "", "", hidden, 1),
    ] {
      tab = reader.open_tab("/c/{id}")
      expect tab.texts(
        css(".message:has(.taken-back) :is(strong, time, .bubble, .receipt, button)")
      ) == if place == "" { [] } else { [Text(place), "9:00 AM", "Message taken back"] }
      expect tab.texts(css(".correction span")).join(",") == corrections
      expect tab.texts(css(".quotation")) == [quotation] and unread_count(reader) == unread
      tab.click("Search")
      tab.type("Search this conversation", "leave")
      expect tab.is_visible("No messages match.")
      since = if place == "You" { received_before } else { 0 }
      expect not tab.received_text().bytes[since..].contains("We leave")
    }
  })
}

test "taking back asks first, and open screens drop the words, even from an unsent quotation" {
  set_time_limit(3m)
  play(() => {
    (ann, bo, _, _) = everyone()
    id = started(ann, ["bo"])
    _ = write(ann, id, "PIN 4821")
    (anns, bos) = (ann.open_tab("/c/{id}"), bo.open_tab("/c/{id}"))
    bos.click("Quote PIN 4821")
    bos.type("Message", "Wrong group?")
    choose(anns, "PIN 4821", "Take back")
    expect anns.is_visible("Take this message back?")
    anns.click("Cancel")
    expect texts_of(bo, id) == ["PIN 4821"] and unread_count(bo) == 1

    take_back(anns, "PIN 4821")
    expect not bos.screen().contains("4821") and not anns.screen().contains("4821")
    expect bos.count(css(".count, .unread-bar, .quote-preview")) == 0
    expect bos.is_visible("The message that you were quoting was taken back.")
    expect bos.value("Message") == "Wrong group?"
    expect bos.texts(css(".preview")) == ["Ann: Message taken back"]
    bos.click("Send")
    expect messages_in(lines_of(ann, id)).map(it => (it.text, it.quote is none))
      == [("Wrong group?", true)]
  })
}

test "an unsent quotation loses the words when they're off the page, or in another conversation" {
  set_time_limit(3m)
  play(() => {
    (ann, bo, _, _) = everyone()
    (id, _) = (started(ann, ["bo"]), started(ann, ["bo"], "Other"))
    pin = write(ann, id, "PIN 4821")
    tab = bo.open_tab("/c/{id}")
    tab.click("Quote PIN 4821")
    tab.type("Message", "Wrong group?")
    _ = reword(ann, id, pin, "PIN 1234")
    write_notes(ann, id, 1, 50)
    wait(2s)
    expect tab.texts(css(".quote-preview span")) == ["PIN 4821", "since corrected"]

    is_elsewhere = each(false, true)
    if is_elsewhere { open_row(tab, "Other") }
    ann.send(Server.messages.take_back(id, pin))
    wait(2s)
    if is_elsewhere { open_row(tab, "Trip") }
    expect not tab.screen().contains("PIN") and tab.value("Message") == "Wrong group?"
  })
}

test "an old screen can take it back again, but can't correct it or quote it" {
  set_time_limit(3m)
  play(() => {
    (ann, bo, _, _) = everyone()
    id = started(ann, ["bo"])
    pin = write(ann, id, "PIN 4821")
    (anns, bos) = (ann.open_tab("/c/{id}"), bo.open_tab("/c/{id}"))
    for tab in [anns, bos] { tab.set_network(:offline) }
    ann.send(Server.messages.take_back(id, pin))
    lines = lines_of(ann, id)

    is_correcting = each(false, true)
    if is_correcting {
      choose(anns, "PIN 4821", "Correct")
      anns.type("New words", "PIN 48210")
      anns.click("Save")
    } else {
      take_back(anns, "PIN 4821")
    }

    bos.click("Quote PIN 4821")
    expect bos.texts(css(".quote-preview .quoted-words")) == ["PIN 4821"]
    say(bos, "Wrong group?")
    for tab in [anns, bos] { tab.set_network(:ok) }
    expect becomes_true(10s, () => anns.is_visible("Message taken back"))
    expect anns.screen().contains("That message was taken back.") == is_correcting
    expect becomes_true(
      10s,
      () => bos.screen().contains("was taken back, so your reply wasn't sent."),
    )
    wait(2s)
    expect not bos.screen().contains("4821") and not anns.screen().contains("4821")
    if is_correcting { anns.click("Cancel") }
    expect bos.value("Message") == "Wrong group?" and lines_of(ann, id) == lines
    expect not anns.screen().contains("4821")
  })
}

test "earlier wordings, a search and a half-made correction drop the words too" {
  set_time_limit(3m)
  play(() => {
    (ann, bo, cy, _) = everyone()
    id = started(ann, ["bo", "cy"])
    pin = write(ann, id, "PIN 4821")
    _ = reword(ann, id, pin, "PIN 1234")
    (anns, bos, cys) = (ann.open_tab("/c/{id}"), bo.open_tab("/c/{id}"), cy.open_tab("/c/{id}"))
    expect not bos.received_text().contains("4821")
    bos.click("Corrected")
    cys.click("Search")
    cys.type("Search this conversation", "12")
    choose(anns, "PIN 1234", "Correct")
    anns.type("New words", "PIN 12345")
    expect bos.is_visible("PIN 4821") and cys.texts(css(".match .quoted-words")) == ["PIN 1234"]

    ann.send(Server.messages.take_back(id, pin))
    wait(2s)
    for tab in [anns, bos, cys] { expect not tab.screen().contains("PIN") }
    expect not anns.is_visible("New words") and anns.is_disabled("Save")
  })
}

test "a long message can be corrected and taken back on a phone" {
  set_time_limit(3m)
  play(() => {
    (ann, _, _, _) = everyone()
    id = started(ann, ["bo"])
    _ = write(ann, id, "W".repeat(4_000))
    tab = open_phone(id)
    tab.tap("Change {"W".repeat(60)}")
    tab.tap("Correct")
    tab.type("New words", "M".repeat(300))
    tab.tap("Save")
    tab.tap("Corrected")
    for part in ["html", ".timeline", ".floating-panel"] {
      expect not tab.overflows_horizontally(css(part))
    }

    tab.press("escape")
    tab.tap("Change {"M".repeat(60)}")
    tab.tap("Take back")
    tab.tap("Take it back")
    expect tab.is_visible("Message taken back")
  })
}
