// Writing a message, which may quote another.
import calls
import icons { Icon }
import locale
import widgets/toasts
import ../../src/conversations { Details }
import ../../src/history { Line }
import ../../src/messages { MessageText, Position }
import ./phrases
import ./quoting { Quoting }
import ./unsent { Draft, WordsField }

pub view Composer(details: Details, lines: [Line], seen_through: Position?, on.sent) {
  live draft = unsent.draft_in(details.id)

  // The field is cleared at once, since a quick typist is on to the next message before this one is
  // saved. A tab's mutations keep their order.
  action send() {
    overlap if running

    Draft { text: typed, quoting } = unsent.draft_in(details.id)
    if typed.is_blank() { return }
    text = MessageText.of(Text(typed.trim()))
      else fail calls.invalid("Keep a message to 4,000 characters.")
    unsent.clear(details.id)
    await Server.messages.send(details.id, text, quoting?.wording, seen_through) catch error {
      unsent.put_back(details.id, Draft { text, quoting })
      fail error
    }

    await on.sent()
  }

  for call in Server.messages.send.pending key call.number {
    if call.args.id == details.id { <p class="sending clipped">"Sending: {call.args.text}"</p> }
  }
  <form class="composer" key={details.id} on.submit={send()}>
    if @draft.quoting is some(quoting) {
      <QuotePreview
        details={details}
        quoting={quoting}
        lines={lines}
        on.cancel={unsent.set_quoting(details.id, none)}
      />
    }
    <div class="compose-row">
      <WordsField
        id="draft"
        aria-label="Message"
        placeholder="Write a message"
        rows="1"
        enterkeyhint="send"
        words={@draft.text}
        on.input={unsent.set_text(details.id, value)}
        on.keydown.enter.prevent={send()}
        on.keydown.escape={unsent.set_quoting(details.id, none)}
      />
      <button class="primary icon" aria-label="Send" disabled={@draft.text.is_blank()}>
        <Icon name={icons.arrow_up}/>
      </button>
    </div>
  </form>
}

// Someone who is out has no field, but can still read and copy what they had written.
pub view NotSent(id: Str) {
  live text = unsent.draft_in(id).text

  if not @text.is_blank() {
    <div class="not-sent">
      <p class="words" dir="auto" tabindex="0"><strong>"Not sent: "</strong>{@text}</p>
      <button class="small" on.click={unsent.clear(id)}>"Discard"</button>
    </div>
  }
}

view QuotePreview(details: Details, quoting: Quoting, lines: [Line], on.cancel) {
  // The author is as they were when quoted, and a namesake of theirs may have come since.
  live namesake = details.namesakes.first_where(it => it.id == quoting.author.id)
  live missed_it = details.present.filter(
    person => person.id != quoting.author.id and not quoting.recipient_ids.has(person.id)
  )

  // The message may have left the page, which only stands in until this has come.
  live wordings = Server.history.wordings(details.id, quoting.message)
  live words = match @wordings {
    some(got) => got.first_where(it => it.position == quoting.wording)?.text
    none => words_on_page(lines, quoting.wording)
  }

  task drop_if_taken_back {
    run while @wordings?.is_empty() == true

    toasts.show("The message that you were quoting was taken back.")
    on.cancel()
  }

  <div class="quote-preview">
    <div class="quotation">
      <strong>{@namesake?.name else phrases.subject(quoting.author)}</strong>
      <span class="quoted-words">{@words else ""}</span>
      if @wordings?.any(it => it.position > quoting.wording) == true {
        <span class="mark">"since corrected"</span>
      }
      if not @missed_it.is_empty() {
        <small class="quote-warning">
          <Icon name={icons.eye_off}/>
          "{locale.list(@missed_it.map(it => it.name))} missed this, and won't see the quotation."
        </small>
      }
    </div>
    <button type="button" class="ghost icon" aria-label="Stop quoting" on.click={on.cancel()}>
      <Icon name={icons.x}/>
    </button>
  </div>
}

fn words_on_page(lines: [Line], position: Position) -> Text? {
  for line in lines {
    if line.content is :message(message) and message.wording == position { return message.text }
  }

  none
}
