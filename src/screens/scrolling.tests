// A reader's place in a history: how they move it, and what new lines do to it.
import test_tabs { BrowserTab, css }
import server/scenarios { wait }
import ../account { joined }
import ../conversations { add, remove, started }
import ../main { play }
import ../messages { reword, write, write_notes }
import ../receipts { unread_count }
import ./helpers { everyone, is_in_view, open_phone, open_row, say }

with scenarios, test_tabs

// Each message that's in view, with how far down the window it is.
fn in_view(tab: BrowserTab) -> List<(Text, F64)> {
  (timeline, texts) = (tab.bounding_box(css(".timeline")), tab.texts(css(".words")))
  var shown = List<(Text, F64)>()
  for i, box in tab.bounding_boxes(css(".words")) {
    if box.overlaps(timeline) { shown.push((texts[i], box.y)) }
  }

  shown
}

test "the first unread message stays where it is, however many more come" {
  set_time_limit(5m)
  is_phone = each(false, true)
  play(() => {
    (ann, bo, _, _) = everyone()
    id = started(bo, ["ann"])
    write_notes(bo, id, 1, 50)
    tab = if is_phone { open_phone(id) } else { ann.open_tab("/c/{id}") }
    tab.click("50 unread messages")
    expect is_in_view(tab, "Note 1.")
    before = in_view(tab)
    for (first, last) in [(51, 60), (61, 360)] {
      write_notes(bo, id, first, last)
      wait(2s)
      expect in_view(tab) == before and tab.is_visible("{last} unread messages")
    }

    tab.click("Jump to latest")
    expect is_in_view(tab, "Note 360.")
    write_notes(bo, id, 361, 361)
    wait(2s)
    expect is_in_view(tab, "Note 361.") and tab.is_visible("361 unread messages")
  })
}

// The ways to leave the end of a history of 100 notes.
type Leaving = wheel | wheel_twice | wheel_offline | first_unread | earlier | quotation | search

fn leave_end(tab: BrowserTab, way: Leaving) {
  match way {
    :wheel => tab.scroll_by(css(".timeline"), 0.0, -2_000.0)
    :wheel_twice => {
      for distance in [-500.0, 500.0, -2_000.0] { tab.scroll_by(css(".timeline"), 0.0, distance) }
    }
    :wheel_offline => {
      tab.set_network(:offline)
      tab.scroll_by(css(".timeline"), 0.0, -2_000.0)
    }
    :first_unread => tab.click(css(".unread-bar .link"))
    :earlier => {
      tab.click("Show earlier messages")
      tab.scroll_by(css(".timeline"), 0.0, 300.0)  // past the message that's about to be corrected
    }
    :quotation => tab.click(css(".quotation"))
    :search => {
      tab.click("Search")
      tab.type("Search this conversation", "Note 70.")
      tab.click(css(".match"))
    }
  }

  wait(5s)
}

test "however a reader leaves the end, no line moves their view, and at the end it follows" {
  set_time_limit(5m)
  way = Leaving.all[each(0..Leaving.all.size)]
  play(() => {
    (ann, bo, cy, _) = everyone()
    id = started(bo, ["ann"])
    write_notes(bo, id, 1, 52)
    above = write(bo, id, "Above")
    write_notes(bo, id, 53, 60)
    quoted = write(bo, id, "Quoted")
    write_notes(bo, id, 61, 99)
    _ = write(bo, id, "Note 100.", quoting: quoted)
    tab = ann.open_tab("/c/{id}")
    leave_end(tab, way)
    before = in_view(tab)
    expect before.size > 5 and tab.is_visible("Jump to latest")

    add(bo, id, "cy")
    remove(bo, id, cy)
    _ = (write(bo, id, "A reply", quoting: above), reword(bo, id, above, "Long\nand\nlonger"))
    write_notes(bo, id, 101, 110)
    wait(2s)
    tab.set_network(:ok)
    wait(10s)
    expect is_in_place(tab, before) and tab.is_visible("114 unread messages")

    // The page can hold all of these, and then can't.
    tab.scroll_by(css(".timeline"), 0.0, 100_000.0)
    for (first, last) in [(111, 111), (112, 320), (321, 321)] {
      write_notes(bo, id, first, last)
      wait(2s)
      expect is_in_view(tab, "Note {last}.") and not tab.is_visible("Jump to latest")
    }
  })
}

// A browser scrolls by whole pixels.
fn is_in_place(tab: BrowserTab, before: [(Text, F64)]) -> Bool {
  now = in_view(tab)
  now.size == before.size
    and before.all(was => now.any(it => it.0 == was.0 and (it.1 - was.1).abs() < 1.0))
}

test "having scrolled up makes no difference to where a reload opens" {
  set_time_limit(3m)
  play(() => {
    (ann, bo, _, _) = everyone()
    id = started(bo, ["ann"])
    write_notes(bo, id, 1, 50)
    tab = ann.open_tab("/c/{id}")
    leave_end(tab, :wheel)
    write_notes(bo, id, 51, 60)
    wait(2s)
    tab.reload()
    expect is_in_view(tab, "Note 60.") and tab.count(css(".words")) == 50
  })
}

test "a quotation leads to its message, however far back that is" {
  set_time_limit(3m)
  play(() => {
    ann = joined("ann")
    id = started(ann, [])
    first = write(ann, id, "The plan")
    write_notes(ann, id, 1, 210)
    _ = write(ann, id, "See above", quoting: first)

    tab = ann.open_tab("/c/{id}")
    expect tab.count(css(".words")) == 50 and is_in_view(tab, "See above")
    tab.click("Show earlier messages")
    expect tab.count(css(".words")) == 100 and is_in_view(tab, "Note 162.")
    tab.click(css(".quotation"))
    expect is_in_view(tab, "The plan")
    tab.click("Show later messages")
    expect is_in_view(tab, "Note 200.")
    tab.click(css(".quotation"))
    tab.click("Jump to latest")
    expect is_in_view(tab, "See above")
  })
}

test "a reader catches up a page at a time, and writing takes them to the end but marks nothing" {
  set_time_limit(3m)
  play(() => {
    (ann, bo, _, _) = everyone()
    id = started(bo, ["ann"])
    write_notes(bo, id, 1, 50)
    tab = ann.open_tab("/c/{id}")
    tab.click("50 unread messages")
    expect is_in_view(tab, "Note 1.")
    write_notes(bo, id, 51, 260)
    wait(2s)
    expect tab.is_visible("Show later messages")

    tab.click("Mark these as read")
    expect is_in_view(tab, "Note 1.") and unread_count(ann) == 60
    tab.click("60 unread messages")
    expect is_in_view(tab, "Note 201.")
    say(tab, "hi")
    expect is_in_view(tab, "hi") and unread_count(ann) == 60
  })
}

test "a place in one conversation isn't carried to another, or kept for coming back" {
  set_time_limit(3m)
  play(() => {
    (ann, bo, _, _) = everyone()
    other = started(bo, ["ann"], "Other")
    write_notes(bo, other, 1, 60, word: "Old")
    busy = started(bo, ["ann"], "Busy")
    write_notes(bo, busy, 1, 50)
    tab = ann.open_tab("/c/{busy}")
    tab.click("50 unread messages")
    expect is_in_view(tab, "Note 1.")
    write_notes(bo, busy, 51, 60)
    wait(2s)

    open_row(tab, "Other")
    expect tab.count(css(".words")) == 50 and is_in_view(tab, "Old 60.")
    expect not tab.is_visible("Jump to latest")
    _ = write(bo, other, "Old 61.")
    wait(2s)
    expect is_in_view(tab, "Old 61.")

    open_row(tab, "Busy")
    expect is_in_view(tab, "Note 60.")
    expect tab.texts(css(".summary :is(strong, .count)"))
      == ["Other", "61 unread", "Busy", "60 unread"]
  })
}
