// A person's conversations, with what's new in each.
import text_search
import server/backend { User }
import ./history { Line }
import ./names { Names }
import ./own_view { is_own_line }
import ./search { SearchText }
import ./state { Position, State, Viewer }

// Anyone whom a person hasn't blocked can add to their list, so it's never sent whole.
const page_size = 50

pub type Filter = every_one | unread | past

pub data Summary { key id: Text, title: Text, is_present: Bool, unread_count: Int, last_line: Line }

// Pages are numbered from 0. `total_unread` counts the whole list, whatever the filter.
pub data ListPage { summaries: List<Summary>, number: Int, has_older: Bool, total_unread: Int }

// A number past the end gives the last page, since a filtered list can shrink.
export query list(
  user: User,
  db: State,
  filter: Filter = :every_one,
  words: SearchText = "",
  number: Int = 0,
) -> ListPage {
  claim succeeds and result.summaries.size <= 50

  // The pages divide up all that match, in order.
  spec all = matching(db, user, filter, words)
  claim succeeds and if 0 <= number * 50 < all.size { result.number == number }
  claim succeeds and result.summaries.size == min(all.size - result.number * 50, 50)
  claim succeeds and result.has_older == (all.size > result.number * 50 + 50)
  claim succeeds and every i, row in result.summaries {
    all.get(result.number * 50 + i)?.viewer.conversation_id == row.id
  }

  // Each row is the user's own view of its conversation.
  claim succeeds and every row in result.summaries {
    db.is_listed(row.id, user.id)
      and row.title == db.title_known_to(row.id, user.id)
      and row.is_present == db.is_present(row.id, user.id)
      and is_own_line(db, row.id, user.id, row.last_line)
      and row.unread_count == db.unread_count(db.viewer(user, row.id))
  }

  claim succeeds and every i in 1..result.summaries.size {
    result.summaries[i - 1].last_line.at >= result.summaries[i].last_line.at
  }

  found = matching(db, user, filter, words)
  last_number = max(found.size - 1, 0) / page_size
  shown_number = number.clamp(0, last_number)
  first = shown_number * page_size
  ListPage {
    summaries: found[first..min(first + page_size, found.size)].map(it => summary(db, it)),
    number: shown_number,
    has_older: shown_number < last_number,
    total_unread: db.listed_viewers(user).map(viewer => db.unread_count(viewer)).sum(),
  }
}

// Enough of a conversation to filter and sort by, without its last line's words or people.
data Outline {
  viewer: Viewer,
  title: Text,
  is_present: Bool,
  unread_count: Int,
  latest: Position,
  at: Moment,
}

spec fn Outline.is_for(self, db: State, user_id: Str) -> Bool {
  id = @viewer.conversation_id
  @viewer.user_id == user_id
    and db.is_listed(id, user_id)
    and db.title_known_to(id, user_id) == @title
    and @is_present == db.is_present(id, user_id)
    and @unread_count == db.unread_count(@viewer)
    and db.saved_entry(id, @latest)?.at == @at
}

// The most recently active come first, going by what the user can see.
fn matching(db: State, user: User, filter: Filter, words: Str) -> List<Outline> {
  claim every found in result { found.is_for(db, user.id) and found.matches(filter, words) }
  claim every i in 1..result.size { result[i - 1].at >= result[i].at }
  claim if filter is :every_one and words.is_blank() {
    every id: Text {
      result.any(it => it.viewer.conversation_id == id) == db.is_listed(id, user.id)
    }
  }

  outlines = db.listed_viewers(user).map(viewer => outline(db, viewer))
  prove every found in outlines { found.is_for(db, user.id) }
  kept = outlines.filter(it => it.matches(filter, words))
  prove every found in kept { found.is_for(db, user.id) }
  oldest_first = kept.sorted_by(it => it.at)
  prove every found in oldest_first { found.is_for(db, user.id) }
  oldest_first.reversed()
}

fn Outline.matches(self, filter: Filter, words: Str) -> Bool {
  is_kept = match filter {
    :every_one => true
    :unread => @unread_count > 0
    :past => not @is_present
  }

  is_kept and (words.is_blank() or text_search.contains(@title, words.trim()))
}

fn outline(db: State, viewer: Viewer) -> Outline {
  claim identical(result.viewer, viewer)
  claim if db.is_listed(viewer.conversation_id, viewer.user_id) {
    result.is_for(db, viewer.user_id)
  }

  conversation = db.conversation(viewer)
  Outline {
    viewer,
    title: conversation.title,
    is_present: conversation.present.has(viewer.user_id),
    unread_count: db.unread_count(viewer),
    latest: conversation.latest,
    at: db.entry(viewer, conversation.latest)?.at
      else panic("the viewer was there for their last line"),
  }
}

fn summary(db: State, found: Outline) -> Summary {
  Summary {
    id: found.viewer.conversation_id,
    title: found.title,
    is_present: found.is_present,
    unread_count: found.unread_count,
    last_line: history.line_at(db, found.viewer, Names.known_to(db, found.viewer), found.latest),
  }
}
