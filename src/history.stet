// A conversation's history, as one person sees it.
part secrecy

import calls
import server/backend { User }
import ./inbox
import ./messages { Position }
import ./names { Names, Participant }
import ./own_view { is_own_excerpt, is_own_line }
import ./receipts { Receipt }
import ./search { SearchText }
import ./state { Entry, State, Viewer }

const page_size = 50
const max_lines = 200
const max_replies = 50
pub const excerpt_bytes = 240

// The start of one wording of a message. The position and the time are the message's own.
pub data Excerpt {
  position: Position,
  at: Moment,
  author: Participant,
  wording: Position,
  text: Text,
  is_since_corrected: Bool,
}

// A quotation is hidden from someone who wasn't there for the wording that it quotes.
pub type Quote = shown(Excerpt) | hidden | taken_back

pub data Wording { key position: Position, at: Moment, text: Text }

// `wording` is where `text` is from: the message's own position, or else that of a correction.
pub data Message {
  text: Text,
  wording: Position,
  quote: Quote?,
  receipt: Receipt,
  reply_count: Int,
}

pub type Content =
  | message(Message)
  | taken_back
  | corrected(message: Position, text: Text?)  // with no text once it's taken back
  | started(List<Participant>)
  | added(List<Participant>)
  | renamed(Text)
  | rejoined
  | removed(Participant)
  | left

pub type Gap = before_joining | away(since: Moment)

pub data Line {
  key position: Position,
  at: Moment,
  author: Participant,
  content: Content,
  gap_before: Gap?,
}

// If there's more at either end, `earlier` or `later` is what to pass as `start` to see it.
pub data History {
  lines: List<Line>,
  earlier: Position?,
  later: Position?,
  unread_count: Int,
  first_unread: Position?,
}

// Gives the lines from `start` onward, or else the newest ones.
export query page(user: User, db: State, id: Text, start: Position?) -> History {
  claim succeeds == db.was_ever_in(id, user.id)
  claim if succeeds {
    every line in result.lines { is_own_line(db, id, user.id, line) }
  }

  claim if succeeds { result.unread_count == db.unread_count(db.viewer(user, id)) }
  claim if succeeds {
    every line in result.lines {
      if line.content is :message(shown) {
        shown.reply_count == db.reply_count(db.viewer(user, id), line.position)
      }
    }
  }

  viewer = db.viewer(user, id)
  known = Names.known_to(db, viewer)
  positions = match start {
    some(first) => db.positions_from(viewer, first, max_lines)
    none => db.positions_before(viewer, none, page_size)
  }

  History {
    lines: positions.map(position => line_at(db, viewer, known, position)),
    earlier: db.positions_before(viewer, positions.first(), page_size).first(),
    later: if positions.last() is some(last) {
      db.positions_from(viewer, last + 1, 1).first()
    } else {
      none
    },
    unread_count: db.unread_count(viewer),
    first_unread: db.first_unread(viewer),
  }
}

// The wordings of a message that the user got, oldest first, or none once it's taken back. They'd
// make a page of the history up to 11 times the size, so they're fetched when they're wanted.
export query wordings(user: User, db: State, id: Text, message: Position) -> List<Wording> {
  claim succeeds
    == (db.was_ever_in(id, user.id)
      and db.was_there(id, user.id, message)
      and db.saved_entry(id, message)?.event is some(:wrote(_)))
  claim if succeeds {
    every it in result {
      db.got_wording(id, user.id, message, it.position)
        and db.saved_entry(id, it.position)?.at == it.at
        and db.words(id, it.position) == it.text
    }
  }

  viewer = viewer_of_message(db, user, id, message)
  db.wordings(viewer, message).filter_map(position => wording_at(db, viewer, position))
}

// `count` has them all, and `latest` just the last 50, oldest first.
pub data Replies { count: Int, latest: List<Excerpt> }

// The replies to a message, each in the newest wording that the user got.
export query replies(user: User, db: State, id: Text, message: Position) -> Replies {
  claim succeeds
    == (db.was_ever_in(id, user.id)
      and db.was_there(id, user.id, message)
      and db.saved_entry(id, message)?.event is some(:wrote(_)))

  // The count is the one that `page` puts under the message, and the list has that many, up to 50.
  claim if succeeds { result.count == db.reply_count(db.viewer(user, id), message) }
  claim if succeeds { result.latest.size == min(result.count, 50) }
  claim if succeeds {
    every reply in result.latest {
      db.sees_reply(id, user.id, message, reply.position)
        and is_own_excerpt(db, id, user.id, reply)
        and not reply.is_since_corrected
    }
  }

  claim if succeeds {
    every i in 1..result.latest.size { result.latest[i - 1].position <= result.latest[i].position }
  }

  // The list never gives away what a quotation that's hidden from the user is of.
  claim if succeeds {
    every reply in result.latest {
      db.saved_entry(id, reply.position)?.event is some(:wrote(some(quoted)))
        and db.was_there(id, user.id, quoted)
    }
  }

  viewer = viewer_of_message(db, user, id, message)
  known = Names.known_to(db, viewer)
  Replies {
    count: db.reply_count(viewer, message),
    latest: db.last_replies(viewer, message, max_replies).map(reply => {
      excerpt_at(db, viewer, known, db.newest_wording(viewer, reply))
        else panic("a reply that's taken back isn't listed")
    }),
  }
}

// The refusal is the same for a message that the user missed as for none at all.
fn viewer_of_message(db: State, user: User, id: Str, message: Position) -> Viewer {
  viewer = db.viewer(user, id)
  if not db.sees_message(viewer, message) { fail calls.not_found("We couldn't find that message.") }
  viewer
}

fn wording_at(db: State, viewer: Viewer, position: Position) -> Wording? {
  Wording { position, at: (try db.entry(viewer, position)).at, text: try db.text(viewer, position) }
}

pub fn line_at(db: State, viewer: Viewer, known: Names, position: Position) -> Line {
  claim result.position == position
  claim if known.is_for(db, viewer) {
    is_own_line(db, viewer.conversation_id, viewer.user_id, result)
  }

  entry = db.entry(viewer, position) else panic("the position is from the viewer's history")
  Line {
    position,
    at: entry.at,
    author: known.participant(db, entry.author_id),
    content: content_of(db, viewer, known, position, entry),
    gap_before: gap_before(db, viewer, position, entry),
  }
}

fn content_of(
  db: State,
  viewer: Viewer,
  known: Names,
  position: Position,
  entry: Entry,
) -> Content {
  match entry.event {
    :wrote(_) if entry.is_taken_back => :taken_back
    :wrote(quoting) => {
      wording = db.newest_wording(viewer, position)
      :message(Message {
        text: db.text(viewer, wording) else panic("a wording is saved with its text"),
        wording,
        quote: quoting.map(quoted => quote_of(db, viewer, known, quoted)),
        receipt: receipts.receipt_for(db, viewer, known, position, entry, wording),
        reply_count: db.reply_count(viewer, position),
      })
    }
    :corrected(message) => :corrected(message, db.text(viewer, position))
    :started => {
      guest_ids = entry.audience.filter(id => id != entry.author_id)
      :started(guest_ids.map(id => known.participant(db, id)))
    }
    :added(ids) if ids.has(entry.author_id) => :rejoined
    :added(ids) => :added(ids.map(id => known.participant(db, id)))
    :removed(id) => :removed(known.participant(db, id))
    :renamed(title) => :renamed(title)
    :left => :left
  }
}

// A message saves only the position of what it quotes, so each reader looks that up for themselves.
fn quote_of(db: State, viewer: Viewer, known: Names, position: Position) -> Quote {
  claim if db.entry(viewer, position) is none { result is :hidden }

  if db.entry(viewer, position)?.is_taken_back == true { return :taken_back }
  :shown(excerpt_at(db, viewer, known, position) else return :hidden)
}

pub fn excerpt_at(db: State, viewer: Viewer, known: Names, wording: Position) -> Excerpt? {
  claim (result is none) == (db.text(viewer, wording) is none)
  claim if known.is_for(db, viewer) and result is some(excerpt) {
    excerpt.wording == wording
      and is_own_excerpt(db, viewer.conversation_id, viewer.user_id, excerpt)
  }

  text = shortened(try db.text(viewer, wording))
  position = db.entry(viewer, wording)?.message(wording) else panic("only a wording has words")
  entry =
    db.entry(viewer, position) else panic("a correction is only for those who got its message")
  Excerpt {
    position,
    at: entry.at,
    author: known.participant(db, entry.author_id),
    wording,
    text,
    is_since_corrected: db.newest_wording(viewer, position) != wording,
  }
}

fn shortened(text: Str) -> Text {
  if text.size <= excerpt_bytes { Text(text) } else { "{text.first_bytes(excerpt_bytes)}…" }
}

// Whenever the viewer was added, they had been away since the last line that they saw.
fn gap_before(db: State, viewer: Viewer, position: Position, entry: Entry) -> Gap? {
  :added(ids) = entry.event else return none
  if not ids.has(viewer.user_id) { return none }

  [previous] = db.positions_before(viewer, position, 1) else return :before_joining
  departure = db.entry(viewer, previous) else panic("the position is from the viewer's history")
  :away(departure.at)
}
