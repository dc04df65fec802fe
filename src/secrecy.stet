// Proves that the words of the messages that someone missed make no difference to their history or
// their list, so they can't leak through a count, an order or a refusal. Nothing calls this code.
part of history

type Outcome<T, E> = replied(T) | refused(E)

fn outcome<T, E>(reply: fn() -> T fails E) -> Outcome<T, E> {
  :replied(reply() catch refusal { return :refused(refusal) })
}

pub fn missed_words_change_no_history(
  db: State,
  other: State,
  user: User,
  id: Text,
  start: Position?,
) -> ProofOnly<Bool> fails nothing {
  proved require db.differs_only_in_missed_words(other, user.id)
  claim result

  proof missed_words_change_no_lines(db, other, user.id)

  first = outcome(() => page(user, db, id, start))
  second = outcome(() => page(user, other, id, start))
  proof_only(identical(first, second))
}

pub fn missed_words_change_no_list(
  db: State,
  other: State,
  user: User,
  filter: inbox.Filter,
  words: SearchText,
  number: Int,
) -> ProofOnly<Bool> fails nothing {
  proved require db.differs_only_in_missed_words(other, user.id)
  claim result

  proof missed_words_change_no_lines(db, other, user.id)

  first = outcome(() => inbox.list(user, db, filter, words, number))
  second = outcome(() => inbox.list(user, other, filter, words, number))
  proof_only(identical(first, second))
}

proof fn missed_words_change_no_lines(db: State, other: State, user_id: Text) {
  require db.differs_only_in_missed_words(other, user_id)
  claim every viewer: Viewer {
    if Names.known_to(db, viewer) returns a and Names.known_to(other, viewer) returns b {
      identical(a, b)
    }
  }

  claim every viewer: Viewer {
    every known: Names {
      every position: Position {
        if viewer.user_id == user_id {
          if line_at(db, viewer, known, position) returns a
              and line_at(other, viewer, known, position) returns b {
            identical(a, b)
          }
        }
      }
    }
  } by {
    missed_words_change_no_line(db, other, viewer, known, position)
  }
}

proof fn missed_words_change_no_line(
  db: State,
  other: State,
  viewer: Viewer,
  known: Names,
  position: Position,
) {
  require db.differs_only_in_missed_words(other, viewer.user_id)
  claim if line_at(db, viewer, known, position) returns a
      and line_at(other, viewer, known, position) returns b {
    identical(a, b)
  }

  // A line only gets words from `text`, which gives none for a message that the viewer missed.
  prove every at: Position { identical(db.text(viewer, at), other.text(viewer, at)) }

  if db.entry(viewer, position) is some(entry) {
    prove identical(
      gap_before(db, viewer, position, entry),
      gap_before(other, viewer, position, entry),
    )
    prove if content_of(db, viewer, known, position, entry) returns a
        and content_of(other, viewer, known, position, entry) returns b {
      identical(a, b)
    }
  }
}
