// How many messages are unread, and how far the reader's screen lets them mark those read.
import icons { Icon }
import ../../src/history { History }
import ../../src/messages { Position }
import ./reading_place { reading_place }

pub view UnreadBar(id: Str, place: reading_place) {
  first = place.page.first_unread else return

  <div class="unread-bar">
    <button class="link" data-tip="Go to the first" on.click={place.go_to(first)}>
      {place.page.unread_count.with_noun("unread message", "unread messages")}
    </button>
    if place.last_line is some(last) and (has_first_unread(place.page) or place.has_newest_line) {
      <button class="small" on.click={await Server.messages.mark_read(id, last)}>
        <Icon name={icons.check_check}/>
        if place.has_newest_line { "Mark as read" } else { "Mark these as read" }
      </button>
    }
  </div>
}

// How far sending a message marks the history read, if at all.
pub fn seen_through(place: reading_place) -> Position? {
  if has_first_unread(place.page) and place.is_at_end { place.last_line } else { none }
}

// A read position covers everything before it, including what's too old to be on this page.
fn has_first_unread(page: History) -> Bool {
  page.lines.any(line => line.position == page.first_unread)
}
