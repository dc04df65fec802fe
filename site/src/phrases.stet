// What the page says about people, events and receipts.
import locale
import ../../src/history { Line }
import ../../src/names { Participant }
import ../../src/receipts { Receipt }

// For the start of a sentence.
pub fn subject(person: Participant) -> Text {
  if person.is_me { "You" } else { person.name }
}

fn object(person: Participant) -> Text {
  if person.is_me { "you" } else { person.name }
}

fn names(people: [Participant]) -> Text { locale.list(people.map(object)) }

pub fn describe(line: Line) -> Text {
  who = subject(line.author)
  match line.content {
    :message(message) => "{who}: {message.text}"
    :taken_back => "{who}: Message taken back"
    :corrected(_, some(text)) => "{who} corrected a message: {text}"
    :corrected(_, none) => "{who} corrected a message"
    :started([]) => "{who} started the conversation"
    :started(guests) => "{who} started the conversation with {names(guests)}"
    :added(people) => "{who} added {names(people)}"
    :renamed(title) => "{who} renamed the conversation to “{title}”"
    :rejoined => "{who} rejoined"
    :removed(person) => "{who} removed {object(person)}"
    :left => "{who} left"
  }
}

pub fn describe_receipt(receipt: Receipt) -> Text {
  (readers, others) = (a_few_names(receipt.read_by), a_few_names(receipt.waiting_for))
  if receipt.is_read_by_all { return "Read by all · {readers}" }
  if receipt.read_by.is_empty() { return "Not read yet by {others}" }
  "Read by {readers} · Not yet by {others}"
}

pub fn a_few_names(people: [Participant]) -> Text {
  if people.size <= 4 { return names(people) }
  locale.list(people[..3].map(object) + ["{people.size - 3} others"])
}

pub fn reply_count(count: Int) -> Text { count.with_noun("reply", "replies") }

pub fn period(from: Moment, to: Moment) -> Text {
  is_one_day = locale.local_date(from) == locale.local_date(to)
  end = if is_one_day { locale.moment_time(to) } else { locale.date_time(to) }
  "{locale.date_time(from)} to {end}"
}
