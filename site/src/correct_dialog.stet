// Giving one of your messages new words.
import calls
import icons { Icon }
import locale
import widgets/dialog
import ../../src/conversations { Details }
import ../../src/history { Message }
import ../../src/messages { MessageText, Position }
import ./unsent { WordsField }

// `message` is as it was when the dialog opened, and may have left the page since.
pub view CorrectDialog(details: Details, position: Position, message: Message, on.close) {
  var typed = message.text
  live recipients = message.receipt.read_by + message.receipt.waiting_for
  live absent = @recipients.filter(person => not details.present.any(it => it.id == person.id))
  live wordings = Server.history.wordings(details.id, position)
  live is_taken_back = @wordings?.is_empty() == true

  <dialog.Dialog aria-label="Correct this message" on.close={on.close()}>
    <h2>"Correct this message"</h2>
    <form
      on.submit={
        await Server.messages.correct(details.id, position, words_to_save(@typed, message.text))
        on.close()
      }
    >
      // Its writer may take it back in another tab. If the field were then emptied or removed, Stet
      // would quote what had been typed in a notice, and with it the message's words.
      <WordsField
        class="new-words"
        aria-label="New words"
        autofocus
        hidden={@is_taken_back}
        words={@typed}
        on.input={@typed = value}
        on.session_end={on.close()}
      />
      if @is_taken_back {
        <p role="status">"There's nothing left to correct, since you took this message back."</p>
      } else if not @absent.is_empty() {
        <p class="alert warning" role="status">
          <Icon name={icons.eye_off}/>
          "{locale.list(@absent.map(it => it.name))} will keep the earlier words, since they're no longer here."
        </p>
      }
      <small class="muted">"Those who get the correction can still open the earlier words."</small>
      <footer>
        <button type="button" on.click={on.close()}>"Cancel"</button>
        <button class="primary" disabled={@is_taken_back}>"Save"</button>
      </footer>
    </form>
  </dialog.Dialog>
}

// What's typed is trimmed, but a message that a script sent may have spaces at its ends. If its
// words weren't changed they're sent back just as they were, or the server would see a difference
// and save a correction. They still have to be sent, since there may be a newer wording by now.
fn words_to_save(typed: Str, original: Text) -> MessageText {
  trimmed = MessageText.of(Text(typed.trim()))
    else fail calls.invalid("Write a message of up to 4,000 characters.")
  if trimmed == original.trim() { original } else { trimmed }
}
