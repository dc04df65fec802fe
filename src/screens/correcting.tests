// Correcting a message, through the page.
import test_tabs { BrowserTab, css }
import server/scenarios { wait }
import ../conversations { add, started }
import ../history { lines_of }
import ../main { play }
import ../messages { all_shown_to, reword, write, write_notes }
import ../receipts { unread_count }
import ./helpers { choose, everyone, is_in_view, say }

with scenarios, test_tabs

fn save(tab: BrowserTab, words: Str) {
  tab.type("New words", "")
  tab.paste("New words", words)
  tab.click("Save")
  wait(2s)
}

fn mark_read(tab: BrowserTab) {
  tab.click("Mark as read")
  wait(2s)
}

fn earlier_wordings(tab: BrowserTab) -> List<Text> {
  tab.click("Corrected")
  shown = tab.texts(css(".earlier .words"))
  tab.press("escape")
  shown
}

fn matches(tab: BrowserTab, words: Str) -> List<Text> {
  tab.click("Search")
  tab.type("Search this conversation", words)
  found = tab.texts(css(".match .quoted-words"))
  tab.reload()
  found
}

test "a correction takes its message's place, and has to be read again" {
  set_time_limit(3m)
  play(() => {
    (ann, bo, cy, _) = everyone()
    id = started(ann, ["bo", "cy"])
    plan = write(ann, id, "We leave at 6")
    for reader in [bo, cy] { reader.send(Server.messages.mark_read(id, plan)) }
    wait(10m)
    (anns, bos, cys) = (ann.open_tab("/c/{id}"), bo.open_tab("/c/{id}"), cy.open_tab("/c/{id}"))
    choose(anns, "We leave at 6", "Correct")
    expect anns.value("New words") == "We leave at 6" and anns.count(css(".alert")) == 0
    save(anns, "We leave at 7")
    for tab in [anns, bos, cys] {
      expect tab.texts(css(".words")) == ["We leave at 7"]
      expect earlier_wordings(tab) == ["We leave at 6"]
    }

    bos.click("Corrected")
    expect bos.texts(css(".earlier time")) == ["Mar 1, 2027, 9:00 AM"]
    bos.press("escape")
    expect bos.texts(css(".count")) == ["1 unread"] and anns.count(css(".count")) == 0
    expect bos.texts(css(".preview, .correction span"))
      == ["Ann corrected a message: We leave at 7", "Ann corrected a message: We leave at 7"]
    expect bos.count(css(".message-button")) == 1
    expect anns.texts(css(".receipt")) == ["Not read yet by Bo and Cy"]
    expect anns.count(css(".receipt svg")) == 0

    mark_read(bos)
    expect anns.texts(css(".receipt")) == ["Read by Bo · Not yet by Cy"]
    expect anns.count(css(".receipt svg")) == 1
    mark_read(cys)
    expect anns.texts(css(".by-all")) == ["Read by all · Bo and Cy"]
    expect matches(bos, "leave") == ["We leave at 7"] and matches(bos, "at 6") == []
  })
}

test "someone who misses a correction keeps the earlier words, and can get the next" {
  set_time_limit(3m)
  play(() => {
    (ann, bo, cy, di) = everyone()
    id = started(ann, ["bo", "cy"])
    _ = write(ann, id, "We leave at 6")
    cy.send(Server.conversations.leave(id))
    add(ann, id, "di")
    dis_before = all_shown_to(di, id)
    (anns, bos) = (ann.open_tab("/c/{id}"), bo.open_tab("/c/{id}"))
    (cys, dis) = (cy.open_tab("/c/{id}"), di.open_tab("/c/{id}"))
    choose(anns, "We leave at 6", "Correct")
    expect anns.is_visible("Cy will keep the earlier words, since they're no longer here.")
    save(anns, "We leave at 7")
    expect unread_count(bo) == 2
    mark_read(bos)
    expect anns.texts(css(".receipt, .missed"))
      == ["Read by Bo · Not yet by Cy", "Cy missed the correction"]
    expect cys.texts(css(".words, .mark, .receipt"))
      == ["We leave at 6", "Read by Bo · Not yet by you"]
    expect unread_count(cy) == 1
    mark_read(cys)
    expect anns.texts(css(".by-all, .missed"))
      == ["Read by all · Bo and Cy", "Cy missed the correction"]
    expect all_shown_to(di, id) == dis_before and unread_count(di) == 0

    add(ann, id, "cy")
    wait(2s)
    expect cys.texts(css(".words, .mark")) == ["We leave at 6"] and matches(cys, "at 7") == []
    bos.click("Quote We leave at 7")
    expect bos.is_visible("Cy and Di missed this, and won't see the quotation.")
    say(bos, "Fine")
    wait(2s)
    expect anns.texts(css(".quotation > *")) == ["You", "We leave at 7"]

    choose(anns, "We leave at 7", "Correct")
    save(anns, "We leave at 8")
    expect cys.texts(css(".words")) == ["We leave at 8", "Fine"]
    expect earlier_wordings(cys) == ["We leave at 6"]
    expect earlier_wordings(bos) == ["We leave at 6", "We leave at 7"]
    for tab in [anns, bos] {
      expect tab.texts(css(".quotation > span")) == ["We leave at 7", "since corrected"]
    }

    for tab in [cys, dis] {
      expect tab.texts(css(".quotation")) == ["Quotes a message that you weren't here for"]
      expect not tab.received_text().contains("We leave at 7")
    }

    expect [bo, cy, di].map(it => unread_count(it)) == [1, 2, 1]
  })
}

test "an old screen reads and quotes just the wording that it had" {
  set_time_limit(3m)
  play(() => {
    (ann, bo, _, _) = everyone()
    id = started(ann, ["bo"])
    plan = write(ann, id, "We leave at 6")
    bos = bo.open_tab("/c/{id}")
    bos.set_network(:offline)
    _ = reword(ann, id, plan, "We leave at 7")
    bos.click("Mark as read")
    bos.click("Quote We leave at 6")
    say(bos, "Early!")
    bos.set_network(:ok)
    wait(10s)

    anns = ann.open_tab("/c/{id}")
    expect unread_count(bo) == 1 and anns.texts(css(".mine .receipt")) == ["Not read yet by Bo"]
    for tab in [anns, bos] {
      expect tab.texts(css(".quotation > span")) == ["We leave at 6", "since corrected"]
    }
  })
}

test "a correction has a message's limits, can be made 10 times, and leaves a draft alone" {
  set_time_limit(3m)
  play(() => {
    (ann, bo, _, _) = everyone()
    id = started(ann, ["bo"])
    _ = (write(ann, id, "Take 0"), write(bo, id, "Hello"))
    (anns, bos) = (ann.open_tab("/c/{id}"), bo.open_tab("/c/{id}"))
    expect not anns.is_visible("Change Hello") and not bos.is_visible("Change Take 0")

    anns.type("Message", "half a thought")
    choose(anns, "Take 0", "Correct")
    for words in [" ", "x".repeat(4_001)] {
      save(anns, words)
      expect anns.has_text(css("dialog"), "Write a message of up to 4,000 characters.")
    }

    save(anns, "Take 0 ")
    expect lines_of(ann, id).size == 3
    for number in 1..=11 {
      choose(anns, "Take {number - 1}", "Correct")
      save(anns, "Take {number}")
    }

    expect anns.has_text(css("dialog"), "A message can only be corrected 10 times.")
    expect anns.value("New words") == "Take 11"
    anns.click("Cancel")
    expect anns.texts(css(".words")) == ["Take 10", "Hello"]
    expect anns.value("Message") == "half a thought" and unread_count(ann) == 1

    bo.send(Server.conversations.leave(id))
    wait(2s)
    bos.click("Change Hello")
    expect bos.texts(css("[role=menuitem]")) == ["Take back"]
    bos.click("Take back")
    bos.click("Take it back")
    expect bos.is_visible("Message taken back")
  })
}

test "a correction's line leads to its message from the history and the list, however far back" {
  set_time_limit(3m)
  play(() => {
    (ann, bo, _, _) = everyone()
    id = started(ann, ["bo"])
    plan = write(ann, id, "We leave at 6")
    write_notes(ann, id, 1, each(30, 60))
    _ = reword(ann, id, plan, "We leave at 7")

    tab = bo.open_tab("/")
    tab.click(css(".summary"))
    expect is_in_view(tab, "We leave at 7")
      and tab.texts(css(".target .words")) == ["We leave at 7"]
    tab.click("Jump to latest")
    tab.click(css(".correction"))
    expect is_in_view(tab, "We leave at 7")
      and tab.texts(css(".target .words")) == ["We leave at 7"]
  })
}

test "the words that a dialog opened with are saved, if the message has been corrected since" {
  set_time_limit(3m)
  play(() => {
    (ann, bo, _, _) = everyone()
    id = started(ann, ["bo"])
    plan = write(ann, id, "We leave at 6")
    (anns, bos) = (ann.open_tab("/c/{id}"), bo.open_tab("/c/{id}"))
    choose(anns, "We leave at 6", "Correct")
    _ = reword(ann, id, plan, "We leave at 7")
    save(anns, "We leave at 6")
    expect bos.texts(css(".words, .mark")) == ["We leave at 6", "Corrected"]
    expect bos.count(css(".correction")) == 2

    choose(anns, "We leave at 6", "Correct")
    save(anns, "We leave at 6")
    expect bos.count(css(".correction")) == 2 and not anns.is_visible("New words")
  })
}

test "whatever its dialog had seen, a message ends up with the words that were saved" {
  set_time_limit(5m)
  is_behind = each(false, true)
  play(() => {
    (ann, _, _, _) = everyone()
    histories: List<List<Text>> = [["At 6"], ["At 6", "At 7"], ["At 6", "At 7", "At 6"]]
    for wordings in histories {
      for words in ["At 6", "At 7", "At 8"] {
        id = started(ann, [])
        plan = write(ann, id, "At 6")
        tab = ann.open_tab("/c/{id}")
        choose(tab, "At 6", "Correct")
        if is_behind { tab.set_network(:offline) }
        for wording in wordings[1..] { _ = reword(ann, id, plan, wording) }
        save(tab, words)
        tab.set_network(:ok)
        wait(10s)

        expected = if wordings.last() == words { wordings } else { wordings + [Text(words)] }
        expect ann.send(Server.history.wordings(id, plan)).map(it => it.text) == expected
        expect not tab.is_visible("New words")
        tab.close()
      }
    }
  })
}

test "saving a message untouched corrects nothing, even if a script left spaces round it" {
  set_time_limit(3m)
  play(() => {
    (ann, _, _, _) = everyone()
    id = started(ann, [])
    _ = write(ann, id, " At 6 ")
    tab = ann.open_tab("/c/{id}")
    choose(tab, "At 6", "Correct")
    tab.click("Save")
    expect not tab.is_visible("New words") and lines_of(ann, id).size == 2
  })
}
