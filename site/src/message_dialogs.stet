// The dialogs that a message opens. They aren't drawn by its bubble, which may leave the page.
import ../../src/conversations { Details }
import ../../src/history { Line }
import ../../src/messages { Position }
import ./correct_dialog { CorrectDialog }
import ./replies_dialog { RepliesDialog }

pub type MessageDialog = correcting(Line) | replies(message: Position)

pub helper message_dialogs() {
  pub var open: MessageDialog? = none

  pub fn correct(line: Line) { @open = :correcting(line) }

  pub fn show_replies(message: Position) {
    @open = :replies(message)
    Server.refresh()  // A screen that had fallen behind would have an older count than the list.
  }

  pub fn close() { @open = none }
}

pub view MessageDialogs(dialogs: message_dialogs, details: Details, on.go_to: Position) {
  if dialogs.open is some(:replies(position)) {
    <RepliesDialog
      id={details.id}
      message={position}
      on.pick={on.go_to(value)}
      on.close={dialogs.close()}
    />
  }
  if dialogs.open is some(:correcting(line)) and line.content is :message(message) {
    <CorrectDialog
      key={line.position}
      details={details}
      position={line.position}
      message={message}
      on.close={dialogs.close()}
    />
  }
}
