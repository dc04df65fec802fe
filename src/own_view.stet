// What it means for a reply to be its caller's own view of the conversation `id`. The queries claim
// these of what they send. They read the saved rows directly, and not through the queries' helpers.
import ./history { Excerpt, Line, Participant, Quote }
import ./receipts { Receipt }
import ./state { Entry, Position, State }

// The user was there for this line, and it says what's saved at its position.
pub spec fn is_own_line(db: State, id: Str, user_id: Str, line: Line) -> Bool {
  entry = db.saved_entry(id, line.position) else return false
  entry.audience.has(user_id)
    and line.at == entry.at
    and line.author.id == entry.author_id
    and line.author.is_me == (entry.author_id == user_id)
    and match line.content {
      :message(message) => entry.event is :wrote(quoting)
        and db.words(id, line.position) == message.text
        and is_own_quote(db, id, user_id, quoting, message.quote)
        and is_receipt_of(db, id, line.position, entry, message.receipt)
      :started(guests) => entry.event is :started and ids_of(guests) == recipients(entry)
      :added(people) => entry.event is :added(ids) and ids_of(people) == ids
      :rejoined => entry.event is :added(ids) and ids.has(entry.author_id)
      :removed(person) => entry.event is :removed(person_id) and person.id == person_id
      :renamed(title) => entry.event is :renamed(saved) and title == saved
      :left => entry.event is :left
    }
}

// A quotation is shown just to those who were there for the message that it quotes.
spec fn is_own_quote(db: State, id: Str, user_id: Str, quoting: Position?, quote: Quote?) -> Bool {
  match quote {
    none => quoting is none
    some(:hidden) => quoting is some(position)
      and (not db.was_there(id, user_id, position) or db.words(id, position) is none)
    some(:shown(excerpt)) =>
      quoting == excerpt.position and is_own_excerpt(db, id, user_id, excerpt)
  }
}

pub spec fn is_own_excerpt(db: State, id: Str, user_id: Str, excerpt: Excerpt) -> Bool {
  entry = db.saved_entry(id, excerpt.position) else return false
  words = db.words(id, excerpt.position) else return false
  entry.audience.has(user_id)
    and excerpt.at == entry.at
    and excerpt.author.id == entry.author_id
    and (excerpt.text == words or excerpt.text == "{words.first_bytes(history.excerpt_bytes)}…")
}

pub spec fn is_receipt_of(
  db: State,
  id: Str,
  position: Position,
  entry: Entry,
  receipt: Receipt,
) -> Bool {
  sent_to = recipients(entry)
  ids_of(receipt.read_by) == sent_to.filter(it => db.read_position(id, it) >= position)
    and ids_of(receipt.waiting_for) == sent_to.filter(it => db.read_position(id, it) < position)
    and receipt.is_read_by_all == sent_to.all(it => db.read_position(id, it) >= position)
}

spec fn recipients(entry: Entry) -> [Text] { entry.audience.filter(it => it != entry.author_id) }

spec fn ids_of(people: [Participant]) -> [Text] { people.map(it => it.id) }
