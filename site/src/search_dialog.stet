// Finding a message in the open conversation.
import calls
import locale
import widgets/combobox { Combobox }
import widgets/dialog
import ../../src/messages { Position }
import ../../src/search { SearchText }
import ./phrases

pub view SearchDialog(id: Str, on.pick: Position, on.close) {
  var words: SearchText = ""
  live latest = Server.search.find(id, @words)
  live found = calls.keep_previous(@latest)

  <dialog.Dialog class="palette" aria-label="Find a message" on.close={on.close()}>
    <Combobox
      aria-label="Search this conversation"
      placeholder="Search this conversation"
      autofocus
      maxlength="100"
      mode={:always_open}
      text={@words}
      options={@found.value?.newest_first else []}
      no_options={if @latest is none { "" } else { "No messages match." }}
      on.input={if SearchText.of(value) is some(typed) { @words = typed }}
      on.pick={
        on.pick(value.position)
        on.close()
      }
    >
      view row(excerpt) {
        <span class="match">
          <small class="muted">
            "{phrases.subject(excerpt.author)} · {locale.date_time(excerpt.at)}"
          </small>
          <span class="quoted-words">{excerpt.text}</span>
        </span>
      }
    </Combobox>
    if @found.value?.is_complete == false {
      <p class="search-note">"The search stopped before it reached the oldest messages."</p>
    }
  </dialog.Dialog>
}
