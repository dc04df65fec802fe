// The steps under "Try it" in README.md, so that they go on working as they're written.
import test_tabs { BrowserTab, css, open_tab }
import server/scenarios { wait }
import ../account { join_by_form }
import ../main { play }
import ./helpers { open_row, say }

with scenarios, test_tabs

fn joined_in_own_browser(name: Str) -> BrowserTab {
  tab = open_tab("/", browser: name)
  join_by_form(tab, name)
  tab
}

test "one writes, the other leaves and is added back, and they see the gap and the receipts" {
  set_time_limit(3m)
  play(() => {
    (anns, bos) = (joined_in_own_browser("Ann"), joined_in_own_browser("Bo"))
    anns.click("New conversation")
    anns.type("Name", "Trip")
    anns.type("People", "bo@example.com")
    anns.click("Start")
    say(anns, "We leave at 6")
    expect anns.texts(css(".receipt")) == ["Not read yet by Bo"]

    wait(2s)
    open_row(bos, "Trip")
    for control in ["Mark as read", "More", "Leave conversation", "Leave"] { bos.click(control) }
    say(anns, "Bo's cake is ready")
    wait(2s)
    expect anns.texts(css(".receipt")) == ["Read by all · Bo", "Only you were here"]

    for control in ["People", "Add Bo back", "Close"] { anns.click(control) }
    say(anns, "Welcome back")
    wait(2s)
    expect bos.texts(css(".words, .gap strong"))
      == ["We leave at 6", "You were away", "Welcome back"]
    expect not bos.received_text().contains("cake")
  })
}
