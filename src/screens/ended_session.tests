// Unsent words, once their writer's session has ended.
import sim { always }
import test_tabs { BrowserTab, css }
import server/scenarios { wait }
import ../account { joined, sign_in_by_form }
import ../conversations { started }
import ../main { play }
import ../messages { write }
import ./helpers { change_password_elsewhere, choose, draft_in, everyone, is_stored, open_row, say }

with scenarios, test_tabs

// Signs in again and takes the steps, and fails if "secret" is on the page at any moment.
fn expect_no_secret(tab: BrowserTab, steps: fn()) {
  always(
    () => not tab.screen().contains("secret"),
    () => {
      sign_in_by_form(tab, "ann", "another-password")
      steps()
      wait(2s)
    },
  )
}

test "a draft in a conversation that wasn't on screen doesn't come back in a notice" {
  set_time_limit(3m)
  play(() => {
    ann = joined("ann")
    (busy, _) = (started(ann, [], "Busy"), started(ann, [], "Other"))
    tab = ann.open_tab("/c/{busy}")
    tab.type("Message", "my secret")
    open_row(tab, "Other")
    change_password_elsewhere("ann")
    is_by_row = each(false, true)
    expect_no_secret(tab, () => if is_by_row { open_row(tab, "Busy") } else { tab.back() })
    expect tab.texts(css("h1")) == ["Busy"] and tab.value("Message") == ""
  })
}

test "nor do messages that were still being sent" {
  set_time_limit(3m)
  play(() => {
    ann = joined("ann")
    tab = ann.open_tab("/c/{started(ann, [])}")
    tab.set_network(:late_request(2s))
    for words in ["first secret", "second secret"] { say(tab, words) }
    change_password_elsewhere("ann")
    expect_no_secret(tab, () => {})
    expect tab.value("Message") == ""
    tab.reload()
    expect tab.count(css(".words")) == 0
  })
}

// Ways to leave words unsent. Each begins and ends in a conversation.
type Step = write_words | switch | go_home | go_back | fail_here | fail_elsewhere | drop_correction

// What's going on when the session ends.
type Ending =
  | idle
  | writing
  | sending
  | sending_and_going
  | correcting
  | saving
  | typing_while_saving

fn take_step(tab: BrowserTab, step: Step, words: Str) {
  (here, there) = if tab.texts(css("h1")) == ["Busy"] {
    ("Busy", "Other")
  } else {
    ("Other", "Busy")
  }

  match step {
    :write_words => tab.type("Message", words)
    :switch => {
      tab.type("Message", words)
      open_row(tab, there)
    }
    :go_home => {
      tab.click("Alcove")
      open_row(tab, here)
    }
    :go_back => {
      open_row(tab, there)
      tab.type("Message", words)
      tab.back()
    }
    :fail_here | :fail_elsewhere => {
      tab.set_network(:offline)
      say(tab, words)
      if step is :fail_elsewhere { tab.click("Alcove") }
      wait(1m)
      tab.set_network(:ok)
      wait(10s)
      open_row(tab, there)
    }
    :drop_correction => {
      open_row(tab, there)
      choose(tab, "Hello", "Correct")
      tab.type("New words", words)
      tab.back()
    }
  }
}

fn begin(tab: BrowserTab, ending: Ending) {
  if ending is :writing | :sending | :sending_and_going { tab.type("Message", "last secret") }
  if ending is :correcting | :saving | :typing_while_saving {
    choose(tab, "Hello", "Correct")
    tab.type("New words", "last secret")
  }

  if ending is :sending | :sending_and_going | :saving | :typing_while_saving {
    tab.set_network(:late_request(2s))
    tab.click(if ending is :sending | :sending_and_going { "Send" } else { "Save" })
  }

  if ending is :sending_and_going { tab.click("Alcove") }
  if ending is :typing_while_saving { tab.type("New words", "one more secret") }
}

fn tour_after(steps: [Step], ending: Ending) {
  ann = joined("ann")
  ids = [started(ann, [], "Busy"), started(ann, [], "Other")]
  for id in ids { _ = write(ann, id, "Hello") }
  tab = ann.open_tab("/c/{ids[1]}")
  open_row(tab, "Busy")
  for number, step in steps { take_step(tab, step, "secret {number}") }
  begin(tab, ending)
  change_password_elsewhere("ann")
  expect_no_secret(tab, () => {
    tab.type("Find a conversation", " ")  // Typing something new mustn't let the old words out.
    if steps.last() is some(:go_back | :drop_correction) and ending is not :sending_and_going {
      tab.forward()
    }

    tab.back()
    for title in ["Busy", "Other", "Busy"] { open_row(tab, title) }
  })

  // What's typed in the new session is still quoted if it's lost.
  tab.set_network(:offline)
  say(tab, "New words")
  tab.click("Alcove")
  wait(1m)
  expect tab.screen().contains("You had typed: “New words”")
}

test "however words were left unsent, and whatever was going on, none outlasts its session" {
  set_time_limit(5m)
  (steps, ending): (List<Step>, Ending) = each(
    ([:write_words], :typing_while_saving),
    ([:switch], :sending_and_going),
    ([:go_home], :sending),
    ([:go_back], :correcting),
    ([:fail_here], :saving),
    ([:fail_elsewhere], :writing),
    ([:drop_correction], :idle),
    ([:write_words, :go_home, :fail_here, :switch, :drop_correction, :go_back], :idle),
    ([:go_back, :fail_elsewhere, :drop_correction, :switch, :switch, :write_words], :sending),
  )
  play(() => tour_after(steps, ending))
}

test "drafts go when their writer's session is ended from elsewhere" {
  set_time_limit(3m)
  play(() => {
    bo = joined("bo")
    (busy, _) = (started(bo, [], "Busy"), started(bo, [], "Other"))
    tab = bo.open_tab("/c/{busy}")
    tab.type("Message", "half a thought")
    open_row(tab, "Other")
    tab.type("Message", "hello")
    is_sending = each(false, true)
    if is_sending {
      tab.set_network(:late_request(1500ms))
      tab.click("Send")
    }

    change_password_elsewhere("bo")
    expect tab.is_visible("Your session has ended.") and not tab.screen().contains("hello")
    sign_in_by_form(tab, "bo", "another-password")
    expect draft_in(tab) == ("", [])
    open_row(tab, "Busy")
    expect draft_in(tab) == ("", [])
  })
}

test "a half-made correction isn't stored, and goes when its writer's session ends" {
  set_time_limit(3m)
  play(() => {
    (ann, _, _, _) = everyone()
    id = started(ann, [])
    _ = write(ann, id, "Hello")
    tab = ann.open_tab("/c/{id}")
    choose(tab, "Hello", "Correct")
    tab.paste("New words", "half a thought \n".repeat(200))
    wait(2s)
    expect not is_stored(tab, "half a thought")
    if each(false, true) {
      tab.set_network(:late_request(1500ms))
      tab.click("Save")
    }

    change_password_elsewhere("ann")
    expect tab.is_visible("Your session has ended.") and not tab.screen().contains("half a thought")
    sign_in_by_form(tab, "ann", "another-password")
    expect tab.texts(css(".words")) == ["Hello"] and not tab.screen().contains("half a thought")
  })
}
