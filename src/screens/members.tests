// Coming, going and what the host can do, through the page.
import test_tabs { BrowserTab, css }
import server/scenarios { wait }
import ../account { joined }
import ../conversations { remove, started }
import ../history { texts_of }
import ../main { play }
import ./helpers { everyone, notices_in, roster, say }

with scenarios, test_tabs

fn leave(tab: BrowserTab) {
  tab.click("More")
  tab.click("Leave conversation")
  tab.click("Leave")
}

test "the host adds someone, removes someone, and adds them back" {
  set_time_limit(3m)
  play(() => {
    (ann, _, _) = (joined("ann"), joined("bo"), joined("cy"))
    tab = ann.open_tab("/c/{started(ann, ["bo"])}")
    tab.click("People")
    tab.type("Add people", "cy@example.com")
    tab.click("Add")
    tab.click("Remove bo")
    tab.click("Remove")
    expect roster(tab) == ["In the conversation", "ann", "Host", "cy", "No longer in it", "bo"]
    expect tab.texts(css(".head-count")) == ["2"]

    tab.click("Add bo back")
    expect roster(tab) == ["In the conversation", "ann", "Host", "bo", "cy"]
    tab.click("Close")
    expect tab.is_visible("With bo and cy")
    expect notices_in(tab)[1..] == ["You added cy", "You removed bo", "You added bo"]
  })
}

test "anyone leaves, but only the host is offered a way to rejoin or to manage people" {
  set_time_limit(3m)
  play(() => {
    (ann, bo, _) = (joined("ann"), joined("bo"), joined("cy"))
    id = started(ann, ["bo", "cy"])
    bos = bo.open_tab("/c/{id}")
    bos.click("People")
    expect not bos.is_visible("Remove cy") and not bos.is_visible("Add people")
    bos.click("Close")
    leave(bos)
    expect bos.is_visible("You can write again if ann adds you back.")
      and not bos.is_visible("Rejoin")

    anns = ann.open_tab("/c/{id}")
    leave(anns)
    anns.click("Rejoin")
    expect anns.texts(css(".notice span, .gap strong"))[1..]
      == ["bo left", "You left", "You were away", "You rejoined"]
  })
}

test "someone who is removed while their message is on its way is told so" {
  set_time_limit(3m)
  play(() => {
    (ann, bo) = (joined("ann"), joined("bo"))
    id = started(ann, ["bo"])
    tab = bo.open_tab("/c/{id}")
    tab.set_network(:late_request(1500ms))
    say(tab, "One more thing")
    remove(ann, id, bo)
    wait(3s)
    expect tab.has_text(css("body"), "You're no longer in this conversation.")
    expect tab.has_text(css("body"), "One more thing")
    expect texts_of(ann, id).is_empty()
  })
}

test "the host renames the conversation" {
  set_time_limit(3m)
  play(() => {
    ann = joined("ann")
    tab = ann.open_tab("/c/{started(ann, [])}")
    tab.click("More")
    tab.click("Rename")
    tab.type("Name", "Lake")
    tab.click("Save")
    expect tab.texts(css("h1, .summary strong")) == ["Lake", "Lake"]
    expect tab.is_visible("You renamed the conversation to “Lake”")
  })
}

test "saving the same name adds no line" {
  set_time_limit(3m)
  play(() => {
    (ann, _, _, _) = everyone()
    tab = ann.open_tab("/c/{started(ann, ["bo", "cy"])}")
    for control in ["More", "Rename", "Save"] { tab.click(control) }
    expect not tab.is_visible("Rename this conversation")
    expect notices_in(tab) == ["You started the conversation with Bo and Cy"]
  })
}
