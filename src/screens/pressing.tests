// Pressing one thing while another is still being saved.
import test_tabs { BrowserTab, css }
import server/scenarios { wait }
import ../conversations { started }
import ../main { play }
import ../messages { write }
import ./correcting { everyone }

with scenarios, test_tabs

fn notices_in(tab: BrowserTab) -> List<Text> { tab.texts(css(".notice span")) }

test "a second person is added back, or removed, while the first is being saved" {
  set_time_limit(3m)
  play(() => {
    (ann, bo, cy, _) = everyone()
    id = started(ann, ["bo", "cy"])
    for guest in [bo, cy] { guest.send(Server.conversations.leave(id)) }
    tab = ann.open_tab("/c/{id}")
    tab.click("People")
    tab.set_network(:late_request(3s))
    tab.click("Add Bo back")
    wait(1s)
    tab.click("Add Cy back")
    wait(10s)
    expect notices_in(tab)[3..] == ["You added Bo", "You added Cy"]

    tab.set_network(:late_request(3s))
    for name in ["Bo", "Cy"] {
      tab.click("Remove {name}")
      expect tab.is_visible("Remove {name}?")
      tab.click("Remove")
      wait(1s)
    }

    wait(10s)
    expect notices_in(tab)[5..] == ["You removed Bo", "You removed Cy"]
  })
}

test "a second message is taken back while the first is being saved" {
  set_time_limit(3m)
  play(() => {
    (ann, bo, _, _) = everyone()
    id = started(ann, ["bo"])
    _ = (write(ann, id, "one"), write(ann, id, "two"))
    (anns, bos) = (ann.open_tab("/c/{id}"), bo.open_tab("/c/{id}"))
    anns.set_network(:late_request(3s))
    for words in ["one", "two"] {
      anns.click("Change {words}")
      anns.click("Take back")
      expect anns.is_visible("Take this message back?")
      anns.click("Take it back")
      wait(1s)
    }

    wait(10s)
    expect bos.texts(css(".bubble")) == ["Message taken back", "Message taken back"]
  })
}
