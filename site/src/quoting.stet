// The message that a draft quotes.
import ../../src/history { Line }
import ../../src/messages { Position }
import ../../src/names { Participant }

// This has no copy of the quoted words, which may be taken back while the draft waits.
pub data Quoting {
  message: Position,
  wording: Position,
  author: Participant,
  recipient_ids: List<Text>,  // who got that wording
}

// Quotes the wording that the line shows, if it's a message.
pub fn Quoting.of(line: Line) -> Quoting? {
  :message(message) = line.content else return none
  missed_ids = message.receipt.missed_by.map(it => it.id)
  sent_to_ids = (message.receipt.read_by + message.receipt.waiting_for).map(it => it.id)
  Quoting {
    message: line.position,
    wording: message.wording,
    author: line.author,
    recipient_ids: sent_to_ids.filter(id => not missed_ids.has(id)),
  }
}
