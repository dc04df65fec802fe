// Puts people and events into words.
import locale
import ../../src/history { Line, Participant }

// For the start of a sentence.
pub fn subject(person: Participant) -> Text {
  if person.is_me { "You" } else { person.name }
}

fn object(person: Participant) -> Text {
  if person.is_me { "you" } else { person.name }
}

fn names(people: [Participant]) -> Text { locale.list(people.map(object)) }

pub fn describe(line: Line) -> Text {
  who = subject(line.author)
  match line.content {
    :message(message) => "{who}: {message.text}"
    :started([]) => "{who} started the conversation"
    :started(guests) => "{who} started the conversation with {names(guests)}"
    :added(people) => "{who} added {names(people)}"
    :rejoined => "{who} rejoined"
    :removed(person) => "{who} removed {object(person)}"
    :left => "{who} left"
  }
}

pub fn period(from: Moment, to: Moment) -> Text {
  is_one_day = locale.local_date(from) == locale.local_date(to)
  end = if is_one_day { locale.moment_time(to) } else { locale.date_time(to) }
  "{locale.date_time(from)} to {end}"
}
