// Giving one of your messages new words.
import calls
import icons { Icon }
import locale
import widgets/dialog
import ../../src/conversations { Details }
import ../../src/history { Message }
import ../../src/messages { MessageText, Position }

// `message` is as it was when the dialog opened, and may have left the page since.
pub view CorrectDialog(details: Details, position: Position, message: Message, on.close) {
  var typed = message.text
  live recipients = message.receipt.read_by + message.receipt.waiting_for
  live absent = @recipients.filter(person => not details.present.any(it => it.id == person.id))

  <dialog.Dialog aria-label="Correct this message" on.close={on.close()}>
    <h2>"Correct this message"</h2>
    <form
      data-never-store=""
      autocomplete="off"
      on.submit={
        text = MessageText.of(Text(@typed.trim()))
          else fail calls.invalid("Write a message of up to 4,000 characters.")
        if text != message.text.trim() { await Server.messages.correct(details.id, position, text) }
        on.close()
      }
    >
      <textarea
        class="new-words"
        aria-label="New words"
        dir="auto"
        autofocus
        value={edit @typed}
      ></textarea>
      if not @absent.is_empty() {
        <p class="alert warning" role="status">
          <Icon name={icons.eye_off}/>
          "{locale.list(@absent.map(it => it.name))} will keep the earlier words, since they're no longer here."
        </p>
      }
      <small class="muted">"Those who get the correction can still open the earlier words."</small>
      <footer>
        <button type="button" on.click={on.close()}>"Cancel"</button>
        <button class="primary">"Save"</button>
      </footer>
    </form>
  </dialog.Dialog>
}
