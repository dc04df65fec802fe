// What new lines do to the place that someone is reading.
import test_tabs { BrowserTab, css, open_blank_tab }
import server/scenarios { TestClient, wait }
import ../account { sign_in_by_form }
import ../conversations { started }
import ../main { play }
import ../messages
import ./correcting { everyone }
import ./writing { is_in_view }

with scenarios, test_tabs

fn write_notes(writer: TestClient, id: Str, first: Int, last: Int) {
  for number in first..=last {
    writer.send(Server.messages.send(id, "Note {number}.", none, none))
  }

  wait(2s)
}

// Each message that's in view, with how far down the window it is.
fn in_view(tab: BrowserTab) -> List<(Text, F64)> {
  (timeline, texts) = (tab.bounding_box(css(".timeline")), tab.texts(css(".words")))
  var shown = List<(Text, F64)>()
  for i, box in tab.bounding_boxes(css(".words")) {
    if box.overlaps(timeline) { shown.push((texts[i], box.y)) }
  }

  shown
}

test "the first unread message stays where it is, however many more come" {
  set_time_limit(5m)
  is_phone = each(false, true)
  play(() => {
    (_, bo, _, _) = everyone()
    id = started(bo, ["ann"])
    write_notes(bo, id, 1, 50)
    tab = open_blank_tab()
    if is_phone {
      tab.add_touch_screen()
      tab.resize(360, 740)
    }

    tab.visit("/c/{id}")
    sign_in_by_form(tab, "ann", "a-password")
    tab.click("50 unread messages")
    expect is_in_view(tab, "Note 1.")
    before = in_view(tab)
    for (first, last) in [(51, 60), (61, 360)] {
      write_notes(bo, id, first, last)
      expect in_view(tab) == before and tab.is_visible("{last} unread messages")
    }

    tab.click("Jump to latest")
    expect is_in_view(tab, "Note 360.")
    write_notes(bo, id, 361, 361)
    expect is_in_view(tab, "Note 361.") and tab.is_visible("361 unread messages")
  })
}
