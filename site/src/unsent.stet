// What has been written or quoted in each conversation, and not sent. It's only in the page's
// memory, so it goes with a reload, which signing out also brings about.
import ../../src/history { Line }
import ../../src/messages { Position }
import ../../src/names { Participant }
import ./lost_typing

// This has no copy of the quoted words, which may be taken back while the draft waits.
pub data Quoting {
  message: Position,
  wording: Position,
  author: Participant,
  recipient_ids: List<Text>,  // who got that wording
}

// Quotes the wording that the line shows, if it's a message.
pub fn Quoting.of(line: Line) -> Quoting? {
  :message(message) = line.content else return none
  missed_ids = message.receipt.missed_by.map(it => it.id)
  sent_to_ids = (message.receipt.read_by + message.receipt.waiting_for).map(it => it.id)
  Quoting {
    message: line.position,
    wording: message.wording,
    author: line.author,
    recipient_ids: sent_to_ids.filter(id => not missed_ids.has(id)),
  }
}

pub data Draft { text: Text = "", quoting: Quoting? = none }

var drafts = Map<Text, Draft>()  // by conversation

pub fn draft_in(id: Str) -> Draft { @drafts.get(id) else Draft {} }

pub fn set_text(id: Str, text: Str) { @drafts[id] = Draft { ..draft_in(id), text } }
pub fn set_quoting(id: Str, quoting: Quoting?) { @drafts[id] = Draft { ..draft_in(id), quoting } }
pub fn clear(id: Str) { _ = @drafts.swap_remove(id) }

// For a message that couldn't be sent. Whatever has been written or quoted since is kept too.
pub fn put_back(id: Str, failed: Draft) {
  lost_typing.note(failed.text)
  if Server.session_ended { return }

  since = draft_in(id)
  @drafts[id] = Draft {
    text: if since.text.is_blank() { failed.text } else { "{since.text}\n{failed.text}" },
    quoting: since.quoting else failed.quoting,
  }
}

// A session can also end with no reload, as when the password is changed elsewhere.
task forget_when_signed_out {
  run while Server.session_ended

  @drafts.clear()
}
