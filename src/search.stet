// Finding a message by its words.
import text_search
import server/backend { User }
import ./history { Excerpt }
import ./names { Names }
import ./own_view { is_own_excerpt }
import ./state { Position, State, Viewer }

// Both limits count only what the user can see, so neither says anything of what they missed.
const max_searched = 5_000
const max_matches = 20

pub type SearchText = Text where it.char_count() <= 100, "Search for up to 100 characters."

// `is_complete` is false if older messages weren't looked at.
pub data Matches { newest_first: List<Excerpt>, is_complete: Bool }

export query find(user: User, db: State, id: Text, words: SearchText) -> Matches {
  claim succeeds == db.was_ever_in(id, user.id)
  claim if succeeds {
    every found in result.newest_first {
      is_own_excerpt(db, id, user.id, found) and not found.is_since_corrected
    }
  }

  viewer = db.viewer(user, id)
  if words.is_blank() { return Matches { newest_first: [], is_complete: true } }

  known = Names.known_to(db, viewer)
  positions = db.positions_before(viewer, none, max_searched)
  var newest_first = List<Excerpt>()
  for message in reverse messages_at(db, viewer, positions) {
    invariant every found in newest_first {
      is_own_excerpt(db, id, user.id, found) and not found.is_since_corrected
    }

    wording = db.newest_wording(viewer, message)
    text = db.text(viewer, wording) else continue
    if not text_search.contains(text, words.trim()) { continue }
    if newest_first.size == max_matches { return Matches { newest_first, is_complete: false } }
    if history.excerpt_at(db, viewer, known, wording) is some(excerpt) {
      newest_first.push(excerpt)
    }
  }

  Matches { newest_first, is_complete: positions.size < max_searched }
}

// The messages that these lines send or correct, each once, oldest first.
fn messages_at(db: State, viewer: Viewer, positions: [Position]) -> List<Position> {
  claim every it in result { db.entry(viewer, it)?.event is some(:wrote(_)) }

  messages = positions.filter_map(position => {
    entry = try db.entry(viewer, position)

    // Whoever got a correction got its message. The proof can't suppose that, so it's looked up.
    if entry.event is :corrected(message) and not db.sees_message(viewer, message) { return none }
    entry.message(position)
  })

  Set.of(messages).into_list().sorted()
}
