// Words and quotations that haven't been sent yet.
import test_tabs { css }
import server/scenarios { wait }
import ../account { joined, sign_in_by_form }
import ../conversations { add, remove, started }
import ../main { play }
import ../messages { write }
import ./helpers { draft_in, is_stored, open_row }

with scenarios, test_tabs

test "each conversation keeps its own words and quotation, until they're sent or their writer signs out" {
  set_time_limit(3m)
  play(() => {
    (bo, cy) = (joined("bo"), joined("cy"))
    (busy, _) = (started(cy, ["bo"], "Busy"), started(cy, ["bo"], "Other"))
    _ = write(cy, busy, "Lunch?")
    tab = bo.open_tab("/c/{busy}")
    tab.click("Quote Lunch?")
    tab.type("Message", "half a thought")
    open_row(tab, "Other")
    expect draft_in(tab) == ("", [])
    tab.type("Message", "hello")

    open_row(tab, "Busy")
    expect draft_in(tab) == ("half a thought", ["Lunch?"])
    tab.click("Send")
    expect tab.texts(css(".mine :is(.quoted-words, .words)")) == ["Lunch?", "half a thought"]
    open_row(tab, "Other")
    expect draft_in(tab) == ("hello", [])
    open_row(tab, "Busy")
    expect draft_in(tab) == ("", [])

    tab.click("Account menu")
    tab.click("Sign out")
    sign_in_by_form(tab, "cy", "a-password")
    open_row(tab, "Other")
    expect draft_in(tab) == ("", []) and not tab.screen().contains("hello")
  })
}

test "a message that fails goes back to its own conversation, with its quotation" {
  set_time_limit(3m)
  play(() => {
    (ann, bo) = (joined("ann"), joined("bo"))
    (busy, _) = (started(ann, ["bo"], "Busy"), started(ann, ["bo"], "Other"))
    _ = write(ann, busy, "Lunch?")
    tab = bo.open_tab("/c/{busy}")
    tab.click("Quote Lunch?")
    tab.type("Message", "Yes please")
    tab.set_network(:late_request(1500ms))
    tab.click("Send")
    open_row(tab, "Other")
    remove(ann, busy, bo)
    wait(3s)
    expect tab.texts(css("h1")) == ["Other"] and draft_in(tab) == ("", [])

    add(ann, busy, "bo")
    open_row(tab, "Busy")
    expect draft_in(tab) == ("Yes please", ["Lunch?"])
  })
}

test "someone who is removed as they write can still read their words, or discard them" {
  set_time_limit(3m)
  play(() => {
    (ann, bo) = (joined("ann"), joined("bo"))
    id = started(ann, ["bo"])
    tab = bo.open_tab("/c/{id}")
    tab.type("Message", "half a thought")
    remove(ann, id, bo)
    wait(2s)
    expect tab.is_visible("Not sent: half a thought")

    is_discarded = each(false, true)
    if is_discarded { tab.click("Discard") }
    add(ann, id, "bo")
    wait(2s)
    expect tab.value("Message") == if is_discarded { "" } else { "half a thought" }
  })
}

type Room = busy | other

type Step =
  | write_words
  | erase
  | quote
  | stop_quoting
  | send
  | switch
  | go_home_and_back
  | reload
  | reopen

test "whatever its writer does, a draft is as they left it, and is never stored" (
  steps: [Step; 10],
) {
  set_time_limit(5m)
  play(() => {
    bo = joined("bo")
    ids = [started(bo, [], "busy"), started(bo, [], "other")]
    for i, id in ids {
      _ = write(bo, id, if i == 0 { "busy news" } else { "other news" })
    }

    var tab = bo.open_tab("/c/{ids[0]}")
    var room = Room.busy, expected = List<(Text, List<Text>)>.filled(2, ("", []))
    for number, step in steps {
      edit draft = expected[Int(room)]
      match step {
        :write_words => {
          draft.0 = "secret {number}"
          tab.type("Message", draft.0)
        }
        :erase => {
          draft.0 = ""
          tab.type("Message", "")
        }
        :quote => {
          draft.1 = ["{room.name} news"]
          tab.click("Quote {room.name} news")
        }
        :stop_quoting => {
          draft.1 = []
          tab.press_in("Message", "escape")
        }
        :send => {
          if not draft.0.is_empty() { draft = ("", []) }
          tab.press_in("Message", "enter")
        }
        :switch => {
          room = if room is :busy { :other } else { :busy }
          open_row(tab, room.name)
        }
        :go_home_and_back => {
          tab.click("Alcove")
          tab.back()
        }
        :reload => {
          expected.fill(("", []))
          tab.reload()
        }
        :reopen => {
          expected.fill(("", []))
          tab.close()
          tab = bo.open_tab("/c/{ids[Int(room)]}")
        }
      }

      expect draft_in(tab) == expected[Int(room)]
      expect not tab.screen().contains("You had typed")  // Stet says that of text that it stored.
    }

    expect not is_stored(tab, "secret") and not is_stored(tab, "news")
  })
}
