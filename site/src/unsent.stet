// Words that have been typed and not saved. They're only in the page's memory, and they all go with
// their session. Signing out reloads the page, which sees to that. This file has the rest of the
// rule, for a session that ends by itself, as when the password is changed elsewhere.
//
// Any field for a message's words has to be a `WordsField`. If it's emptied before its words are
// saved, give them to `put_back` when that fails.
import notices
import ./quoting { Quoting }

// ## Drafts

pub data Draft { text: Text = "", quoting: Quoting? = none }

var drafts = Map<Text, Draft>()  // by conversation

pub fn draft_in(id: Str) -> Draft { @drafts.get(id) else Draft {} }

pub fn set_text(id: Str, text: Str) { @drafts[id] = Draft { ..draft_in(id), text } }
pub fn set_quoting(id: Str, quoting: Quoting?) { @drafts[id] = Draft { ..draft_in(id), quoting } }
pub fn clear(id: Str) { _ = @drafts.swap_remove(id) }

// For a message that couldn't be sent. Whatever has been written or quoted since is kept too.
pub fn put_back(id: Str, failed: Draft) {
  // Stet may quote a message that failed, even if that was because its session had ended.
  watch_for_quotes_of(failed.text)
  if Server.session_ended { return }

  since = draft_in(id)
  @drafts[id] = Draft {
    text: if since.text.is_blank() { failed.text } else { "{since.text}\n{failed.text}" },
    quoting: since.quoting else failed.quoting,
  }
}

// ## Fields

// A field whose words are never stored on the device, or quoted once their session has ended. If
// they aren't a draft's, whoever has them has to drop them in `on.session_end`.
pub view WordsField(words: Str, on.session_end, ...textarea) {
  task watch_words_once_field_goes {
    on_exit(() => watch_for_quotes_of(words))
    await until false
  }

  task report_session_end {
    run while Server.session_ended

    on.session_end()
  }

  <textarea data-never-store="" autocomplete="off" dir="auto" value={words} ...></textarea>
}

// ## When a session ends
//
// When typing loses its field or fails to be saved, Stet keeps it and quotes it in a notice, even
// in the next session. It can't be made to forget, so those notices are dismissed as they come.

// What Stet may quote. One notice may join several texts, so they're compared a line at a time.
var lines_of_this_session = Set<Text>()
var lines_of_ended_sessions = Set<Text>()

// While this is true, whatever Stet quotes has to be an ended session's. That covers keys that a
// busy form didn't take, which are quoted too, but never reach a field.
var is_nothing_typed_since_end = false

fn watch_for_quotes_of(words: Str) {
  for line in words.lines() {
    if not line.is_blank() { @lines_of_this_session.add(line.trim()) }
  }
}

fn is_from_ended_session(line: Str) -> Bool {
  @is_nothing_typed_since_end or @lines_of_ended_sessions.has(line.trim())
}

task drop_words_at_session_end {
  run while Server.session_ended
  restart on @lines_of_this_session.size  // More come as fields go and messages fail.

  @drafts.clear()
  @lines_of_ended_sessions.add_all(@lines_of_this_session)
  @lines_of_this_session.clear()
  @is_nothing_typed_since_end = true
}

task wait_for_new_typing {
  run while @is_nothing_typed_since_end and not Server.session_ended

  await Window.wait_for(["input"])
  @is_nothing_typed_since_end = false
}

task dismiss_quotes_of_ended_sessions {
  restart on notices.all, @lines_of_ended_sessions.size, @is_nothing_typed_since_end

  for notice in notices.all {
    if notice.kind is not :text_removed | :unsaved_work { continue }
    if notice.quote.lines().any(line => is_from_ended_session(line)) { notice.choose(:dismiss) }
  }
}
