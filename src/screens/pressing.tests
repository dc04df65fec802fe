// Pressing one thing while another is still being saved.
import test_tabs { BrowserTab, css, role }
import server/scenarios { wait }
import ../account { joined_as }
import ../blocks { block }
import ../conversations { remove, started }
import ../main { play }
import ../messages { write }
import ./helpers { everyone, notices_in }

with scenarios, test_tabs

test "a second person is added back, or removed, while the first is being saved" {
  set_time_limit(3m)
  play(() => {
    (ann, bo, cy, _) = everyone()
    id = started(ann, ["bo", "cy"])
    for guest in [bo, cy] { guest.send(Server.conversations.leave(id)) }
    tab = ann.open_tab("/c/{id}")
    tab.click("People")
    tab.set_network(:late_request(3s))
    tab.click("Add Bo back")
    wait(1s)
    tab.click("Add Cy back")
    wait(10s)
    expect notices_in(tab)[3..] == ["You added Bo", "You added Cy"]

    tab.set_network(:late_request(3s))
    for name in ["Bo", "Cy"] {
      tab.click("Remove {name}")
      expect tab.is_visible("Remove {name}?")
      tab.click("Remove")
      wait(1s)
    }

    wait(10s)
    expect notices_in(tab)[5..] == ["You removed Bo", "You removed Cy"]
  })
}

test "a second message is taken back while the first is being saved" {
  set_time_limit(3m)
  play(() => {
    (ann, bo, _, _) = everyone()
    id = started(ann, ["bo"])
    _ = (write(ann, id, "one"), write(ann, id, "two"))
    (anns, bos) = (ann.open_tab("/c/{id}"), bo.open_tab("/c/{id}"))
    anns.set_network(:late_request(3s))
    for words in ["one", "two"] {
      anns.click("Change {words}")
      anns.click("Take back")
      expect anns.is_visible("Take this message back?")
      anns.click("Take it back")
      wait(1s)
    }

    wait(10s)
    expect bos.texts(css(".bubble")) == ["Message taken back", "Message taken back"]
  })
}

type Press = add | add_back | remove | take_back | correct

// Each kind of press has two things that it can be about.
fn subject(press: Press, which: Int) -> Text {
  subjects: [Str] = match press {
    :add => ["Flo", "Gus"]
    :add_back => ["Di", "Ed"]
    :remove => ["Bo", "Cy"]
    :take_back | :correct => ["one", "two"]
  }

  Text(subjects[which])
}

fn make(tab: BrowserTab, press: Press, which: Int) {
  about = subject(press, which)
  is_in_sheet = press is :add | :add_back | :remove
  if is_in_sheet != tab.is_visible("Close") {
    tab.click(if is_in_sheet { "People" } else { "Close" })
  }

  match press {
    :add => {
      tab.type("Add people", "{about.lower_ascii()}@example.com")
      tab.click("Add")
    }
    :add_back => tab.click("Add {about} back")
    :remove => {
      tab.click("Remove {about}")
      tab.click("Remove")
    }
    :take_back => {
      tab.click("Change {about}")
      tab.click("Take back")
      tab.click("Take it back")
    }
    :correct => {
      tab.click("Change {about}")
      tab.click("Correct")
      tab.type("New words", "three")
      tab.click("Save")
    }
  }
}

fn times_done(tab: BrowserTab, press: Press, which: Int) -> Int {
  about = subject(press, which)
  match press {
    :add | :add_back => notices_in(tab).count(it => it == "You added {about}")
    :remove => notices_in(tab).count(it => it == "You removed {about}")
    :take_back => if tab.texts(css(".bubble"))[which] == "Message taken back" { 1 } else { 0 }
    :correct => notices_in(tab).count(it => it == "You corrected a message: three")
  }
}

// A correction can't come first, since its dialog stays open until it's saved.
test "whatever is pressed while something else is being saved, each is done once" {
  set_time_limit(5m)
  first: Press = each(:add, :add_back, :remove, :take_back)
  play(() => {
    (ann, _, _, di) = everyone()
    (ed, _, _) = (joined_as("ed", "Ed"), joined_as("flo", "Flo"), joined_as("gus", "Gus"))
    for second in Press.all {
      id = started(ann, ["bo", "cy", "di", "ed"])
      for guest in [di, ed] { remove(ann, id, guest) }
      _ = (write(ann, id, "one"), write(ann, id, "two"))
      tab = ann.open_tab("/c/{id}")
      tab.set_network(:late_request(3s))
      make(tab, first, 0)
      wait(600ms)
      make(tab, second, 1)
      wait(10s)
      expect times_done(tab, first, 0) == 1 and times_done(tab, second, 1) == 1
      expect tab.count(role(:alert)) == 0
      tab.close()
    }
  })
}

test "a second press on the same thing, while it's being saved, asks and does nothing more" {
  set_time_limit(3m)
  play(() => {
    (ann, _, _, di) = everyone()
    _ = joined_as("flo", "Flo")
    id = started(ann, ["bo", "di"])
    remove(ann, id, di)
    _ = write(ann, id, "one")
    tab = ann.open_tab("/c/{id}")
    for press in [Press.take_back, :add, :add_back, :remove] {
      tab.set_network(:late_request(3s))
      make(tab, press, 0)
      wait(600ms)
      if press is :take_back { tab.click("Change one") }
      tab.click(match press {
        :add => "Add"
        :add_back => "Add Di back"
        :remove => "Remove Bo"
        else => "Take back"
      })

      expect tab.count(css("dialog.confirm")) == 0
      wait(10s)
      expect times_done(tab, press, 0) == 1 and tab.count(role(:alert)) == 0
    }
  })
}

test "if one of two people can't be added, the host is told which, and the other is added" {
  set_time_limit(5m)
  refused = each(0, 1)
  play(() => {
    (ann, _, _, di) = everyone()
    (ed, flo, gus) = (joined_as("ed", "Ed"), joined_as("flo", "Flo"), joined_as("gus", "Gus"))
    for (press, people) in [(Press.add_back, [di, ed]), (Press.add, [flo, gus])] {
      id = started(ann, ["di", "ed"].filter(_ => press is :add_back))
      if press is :add_back {
        for guest in people { remove(ann, id, guest) }
      }

      address = "{subject(press, refused).lower_ascii()}@example.com"
      block(people[refused], ann.send(Server.conversations.start("Other", [address])))
      tab = ann.open_tab("/c/{id}")
      tab.set_network(:late_request(3s))
      make(tab, press, 0)
      wait(1s)
      make(tab, press, 1)
      wait(10s)
      expect tab.screen().contains("Nobody can be reached here at {address}.")
      expect times_done(tab, press, refused) == 0 and times_done(tab, press, 1 - refused) == 1
      tab.close()
    }
  })
}

test "a failure is still told once “People” is closed, and after the next question is answered" {
  set_time_limit(3m)
  play(() => {
    (ann, _, _, di) = everyone()
    id = started(ann, ["di"])
    block(di, id)
    for (press, address) in [(Press.add_back, "di@example.com"), (Press.add, "flo@example.com")] {
      _ = write(ann, id, "two")
      tab = ann.open_tab("/c/{id}")
      tab.set_network(:late_request(3s))
      make(tab, press, 0)
      wait(600ms)
      tab.click("Close")
      tab.click("Change two")
      tab.click("Take back")
      wait(5s)
      tab.click("Take it back")
      expect tab.screen().contains("Nobody can be reached here at {address}.")
      expect tab.texts(css(".words")) == []
      tab.close()
    }
  })
}
