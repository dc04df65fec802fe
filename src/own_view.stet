// What it means for a reply to be its caller's own view of the conversation `id`. The queries claim
// these of what they send. They read the saved rows directly, and not through the queries' helpers.
import unicode
import ./history { Excerpt, Line, Quote }
import ./names { Participant }
import ./receipts { Receipt }
import ./state { Entry, Position, State }

// The user was there for this line, and it says what's saved at its position.
pub spec fn is_own_line(db: State, id: Str, user_id: Str, line: Line) -> Bool {
  entry = db.saved_entry(id, line.position) else return false
  entry.audience.has(user_id)
    and line.at == entry.at
    and line.author.id == entry.author_id
    and line.author.is_me == (entry.author_id == user_id)
    and people_in(line).all(it => is_own_name(db, id, user_id, it.id, it.name))
    and match line.content {
      :message(message) => entry.event is :wrote(quoting)
        and not entry.is_taken_back
        and db.is_newest_wording(id, user_id, line.position, message.wording)
        and db.words(id, message.wording) == message.text
        and is_own_quote(db, id, user_id, quoting, message.quote)
        and is_receipt_of(db, id, user_id, line.position, entry, message.wording, message.receipt)
      :taken_back => entry.event is :wrote(_) and entry.is_taken_back
      :corrected(message, text) =>
        db.is_correction(id, line.position, message) and db.words(id, line.position) == text
      :started(guests) => entry.event is :started and ids_of(guests) == recipients(entry)
      :added(people) => entry.event is :added(ids) and ids_of(people) == ids
      :rejoined => entry.event is :added(ids) and ids.has(entry.author_id)
      :removed(person) => entry.event is :removed(person_id) and person.id == person_id
      :renamed(title) => entry.event is :renamed(saved) and title == saved
      :left => entry.event is :left
    }
}

// Everyone whom the line names, apart from the writer of its quotation.
spec fn people_in(line: Line) -> [Participant] {
  [line.author] + match line.content {
    :message(message) =>
      message.receipt.read_by + message.receipt.waiting_for + message.receipt.missed_by
    :started(people) | :added(people) => people
    :removed(person) => [person]
    :taken_back | :corrected(_, _) | :rejoined | :renamed(_) | :left => []
  }
}

// A name has its address just when the user could take it for their own, or for that of someone
// else whom they've been with here.
pub spec fn is_own_name(db: State, id: Str, user_id: Str, person_id: Str, name: Str) -> Bool {
  profile = db.profiles.row(person_id) else return true
  if person_id != user_id and could_be_mistaken(db, id, user_id, person_id) {
    name == "{unicode.trim(profile.name)} ({profile.email})"
  } else {
    name == profile.name
  }
}

pub spec fn could_be_mistaken(db: State, id: Str, user_id: Str, person_id: Str) -> Bool {
  key = name_key_of(db, person_id)
  key == "you" or key == name_key_of(db, user_id) or any other_id: Text {
    other_id != person_id
      and db.was_ever_in(id, other_id)
      and db.met_in(id, user_id, other_id)
      and name_key_of(db, other_id) == key
  }
}

pub spec fn name_key_of(db: State, person_id: Str) -> Text {
  unicode.name_key(db.profiles.row(person_id)?.name else "")
}

// A quotation is shown just to those who were there for the wording that it quotes.
spec fn is_own_quote(db: State, id: Str, user_id: Str, quoting: Position?, quote: Quote?) -> Bool {
  match quote {
    none => quoting is none
    some(:hidden) => quoting is some(position)
      and (not db.was_there(id, user_id, position)
        or (db.words(id, position) is none and not db.is_taken_back(id, position)))
    some(:taken_back) => quoting is some(position)
      and db.was_there(id, user_id, position)
      and db.is_taken_back(id, position)
    some(:shown(excerpt)) => quoting == excerpt.wording and is_own_excerpt(db, id, user_id, excerpt)
  }
}

pub spec fn is_own_excerpt(db: State, id: Str, user_id: Str, excerpt: Excerpt) -> Bool {
  entry = db.saved_entry(id, excerpt.position) else return false
  words = db.words(id, excerpt.wording) else return false
  entry.audience.has(user_id)
    and db.got_wording(id, user_id, excerpt.position, excerpt.wording)
    and excerpt.is_since_corrected
      != db.is_newest_wording(id, user_id, excerpt.position, excerpt.wording)
    and excerpt.at == entry.at
    and excerpt.author.id == entry.author_id
    and is_own_name(db, id, user_id, entry.author_id, excerpt.author.name)
    and (excerpt.text == words or excerpt.text == "{words.first_bytes(history.excerpt_bytes)}…")
}

pub spec fn is_receipt_of(
  db: State,
  id: Str,
  user_id: Str,
  position: Position,
  entry: Entry,
  wording: Position,
  receipt: Receipt,
) -> Bool {
  sent_to = recipients(entry)
  ids_of(receipt.read_by) == sent_to.filter(it => db.is_read_by(id, user_id, it, position))
    and ids_of(receipt.waiting_for)
      == sent_to.filter(it => not db.is_read_by(id, user_id, it, position))
    and ids_of(receipt.missed_by) == sent_to.filter(it => not db.was_there(id, it, wording))
    and receipt.is_read_by_all == sent_to.all(it => db.is_read_by(id, user_id, it, position))
}

spec fn recipients(entry: Entry) -> [Text] { entry.audience.filter(it => it != entry.author_id) }

spec fn ids_of(people: [Participant]) -> [Text] { people.map(it => it.id) }
