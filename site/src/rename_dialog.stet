// Changing a conversation's name.
import editing { Draft }
import widgets/dialog
import ../../src/conversations { Details }
import ./layout { Field }

pub view RenameDialog(details: Details, on.close) {
  var draft = Draft.of(details.title)

  <dialog.Dialog aria-label="Rename this conversation" on.close={on.close()}>
    <h2>"Rename this conversation"</h2>
    <form
      edits={edit @draft}
      key={details.id}
      on.submit={
        await Server.conversations.rename(details.id, form)
        on.close()
      }
    >
      <Field label="Name" value={edit @draft} required autofocus/>
      <footer>
        <button type="button" on.click={on.close()}>"Cancel"</button>
        <button class="primary">"Save"</button>
      </footer>
    </form>
  </dialog.Dialog>
}
