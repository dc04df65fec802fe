// Words and quotations that haven't been sent yet.
import test_tabs { BrowserTab, css }
import server/scenarios
import ../account { joined, sign_in_by_form }
import ../conversations { started }
import ../main { play }
import ../messages { write }

with scenarios, test_tabs

fn open(tab: BrowserTab, title: Str) { tab.click(css(".summary strong", text: title)) }

// What's in the field, and the words of what's being quoted.
fn draft_in(tab: BrowserTab) -> (Text, List<Text>) {
  (tab.value("Message"), tab.texts(css(".quote-preview .quoted-words")))
}

test "each conversation keeps its own words and quotation, until they're sent or their writer signs out" {
  set_time_limit(3m)
  play(() => {
    (bo, cy) = (joined("bo"), joined("cy"))
    (busy, _) = (started(cy, ["bo"], "Busy"), started(cy, ["bo"], "Other"))
    _ = write(cy, busy, "Lunch?")
    tab = bo.open_tab("/c/{busy}")
    tab.click("Quote Lunch?")
    tab.type("Message", "half a thought")
    open(tab, "Other")
    expect draft_in(tab) == ("", [])
    tab.type("Message", "hello")

    open(tab, "Busy")
    expect draft_in(tab) == ("half a thought", ["Lunch?"])
    tab.click("Send")
    expect tab.texts(css(".mine :is(.quoted-words, .words)")) == ["Lunch?", "half a thought"]
    open(tab, "Other")
    expect draft_in(tab) == ("hello", [])
    open(tab, "Busy")
    expect draft_in(tab) == ("", [])

    tab.click("Account menu")
    tab.click("Sign out")
    sign_in_by_form(tab, "cy", "a-password")
    open(tab, "Other")
    expect draft_in(tab) == ("", []) and not tab.screen().contains("hello")
  })
}
