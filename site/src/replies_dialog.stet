// The replies to a message, each of which leads to its place in the history.
import icons { Icon }
import locale
import widgets/dialog
import ../../src/history
import ../../src/messages { Position }
import ./phrases

// This isn't a popover on the message, which new replies may push off the page.
pub view RepliesDialog(id: Str, message: Position, on.pick: Position, on.close) {
  live replies = Server.history.replies(id, message)
  live count = @replies?.count else 0

  <dialog.Dialog class="replies" aria-label="Replies" on.close={on.close()}>
    <div class="row">
      <h2>
        {if @count > 0 { phrases.reply_count(@count) } else { "Replies" }}
      </h2>
      <button class="ghost icon end" aria-label="Close" on.click={on.close()}>
        <Icon name={icons.x}/>
      </button>
    </div>
    if @replies.failure is some(error) { <p role="alert">{error.message}</p> }
    if @replies is some(found) {
      if found.count == 0 {
        <p class="muted" role="status">"There's nothing to show any more."</p>
      } else if found.count > found.latest.size {
        <p class="muted">"Showing the last {found.latest.size} of {found.count.with_commas()}"</p>
      }
      <ol>
        for reply in found.latest key reply.position {
          <li>
            <button
              class="plain match"
              on.click={
                on.pick(reply.position)
                on.close()
              }
            >
              <small class="muted">
                "{phrases.subject(reply.author)} · {locale.date_time(reply.at)}"
              </small>
              <span class="quoted-words" dir="auto">{reply.text}</span>
            </button>
          </li>
        }
      </ol>
    }
  </dialog.Dialog>
}
