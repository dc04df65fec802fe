// When typing loses its field or fails to be saved, Stet remembers it and quotes it in a notice,
// even after a session has ended. This keeps the words of an ended session out of those notices.
import notices

// One notice may join several texts, so these are compared a line at a time.
var this_session = Set<Text>()
var ended_sessions = Set<Text>()

// True from a session's end until something is typed in the next. This covers keys that a busy form
// didn't take, which are quoted too, but never reach a field.
var is_all_old = false

// Call this with any words of a message that Stet may come to quote.
pub fn note(words: Str) {
  for line in words.lines() {
    if not line.is_blank() { @this_session.add(line.trim()) }
  }
}

// Draw this beside a field for a message's words. It notes them when the field goes.
pub view NoteWhenGone(words: Str) {
  task wait_to_go {
    on_exit(() => note(words))
    await until false
  }
}

task end_session {
  run while Server.session_ended
  restart on @this_session.size

  @ended_sessions.add_all(@this_session)
  @this_session.clear()
  @is_all_old = true
}

task wait_for_typing {
  run while @is_all_old and not Server.session_ended

  await Window.wait_for(["input"])
  @is_all_old = false
}

task dismiss {
  restart on notices.all, @ended_sessions.size, @is_all_old

  for notice in notices.all {
    if notice.kind is not :text_removed | :unsaved_work { continue }
    if notice.quote.lines().any(line => @is_all_old or @ended_sessions.has(line.trim())) {
      notice.choose(:dismiss)
    }
  }
}
