// Unsent words, once their writer's session has ended.
import sim { always }
import test_tabs { BrowserTab, css }
import server/scenarios { wait }
import ../account { joined, sign_in_by_form, signed_in }
import ../conversations { started }
import ../main { play }
import ./writing { say }

with scenarios, test_tabs

fn open(tab: BrowserTab, title: Str) { tab.click(css(".summary strong", text: title)) }

fn change_password_elsewhere() {
  _ = signed_in("ann").post_call(Server.account.change_password("a-password", "another-password"))
  wait(5s)
}

// Signs in again and takes the steps, and fails if "secret" is on the page at any moment.
fn expect_no_secret(tab: BrowserTab, steps: fn()) {
  always(
    () => not tab.screen().contains("secret"),
    () => {
      sign_in_by_form(tab, "ann", "another-password")
      steps()
      wait(2s)
    },
  )
}

test "a draft in a conversation that wasn't on screen doesn't come back in a notice" {
  set_time_limit(3m)
  play(() => {
    ann = joined("ann")
    (busy, _) = (started(ann, [], "Busy"), started(ann, [], "Other"))
    tab = ann.open_tab("/c/{busy}")
    tab.type("Message", "my secret")
    open(tab, "Other")
    change_password_elsewhere()
    is_by_row = each(false, true)
    expect_no_secret(tab, () => if is_by_row { open(tab, "Busy") } else { tab.back() })
    expect tab.texts(css("h1")) == ["Busy"] and tab.value("Message") == ""
  })
}

test "nor do messages that were still being sent" {
  set_time_limit(3m)
  play(() => {
    ann = joined("ann")
    tab = ann.open_tab("/c/{started(ann, [])}")
    tab.set_network(:late_request(2s))
    for words in ["first secret", "second secret"] { say(tab, words) }
    change_password_elsewhere()
    expect_no_secret(tab, () => {})
    expect tab.value("Message") == ""
    tab.reload()
    expect tab.count(css(".words")) == 0
  })
}
