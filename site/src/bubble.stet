// One message, with what it quotes and who has read it.
import avatar { Avatar }
import icons { Icon }
import locale
import widgets/menus
import ../../src/conversations { Details }
import ../../src/history { Line, Message, Quote }
import ../../src/messages { Position }
import ./receipt { ReceiptLine }
import ./wording

pub view Bubble(
  line: Line,
  message: Message,
  details: Details,
  is_continued: Bool,
  on.quote,
  on.correct,
  on.go_to: Position,
) {
  <article class="message" class.mine={line.author.is_me} class.continued={is_continued}>
    if not line.author.is_me and not is_continued {
      <Avatar name={line.author.plain_name} aria-hidden="true"/>
    }
    <p class="byline" class.sr-only={is_continued}>
      <strong>{wording.subject(line.author)}</strong>
      <time>{locale.moment_time(line.at)}</time>
    </p>
    <div class="bubble-row">
      <div class="bubble">
        if message.quote is some(quote) { <Quotation quote={quote} on.go_to={on.go_to(value)}/> }
        <p class="words" dir="auto">{message.text}</p>
        if message.wording != line.position {
          <menus.Popover class="plain mark" popup_label="Earlier wordings">
            view label() { "Corrected" }
            <EarlierWordings id={details.id} message={line.position} shown={message.wording}/>
          </menus.Popover>
        }
      </div>
      if details.is_present {
        <button
          class="ghost icon small message-button"
          aria-label="Quote {message.text.first_bytes(60)}"
          data-tip="Quote"
          on.click={on.quote()}
        >
          <Icon name={icons.reply}/>
        </button>
      }
      if line.author.is_me and details.is_present {
        <menus.Menu
          class="ghost icon small message-button"
          aria-label="Change {message.text.first_bytes(60)}"
        >
          view label() { <Icon name={icons.ellipsis}/> }
          <menus.MenuItem on.click={on.correct()}>"Correct"</menus.MenuItem>
        </menus.Menu>
      }
    </div>
    <ReceiptLine receipt={message.receipt} details={details}/>
  </article>
}

view EarlierWordings(id: Str, message: Position, shown: Position) {
  live wordings = Server.history.wordings(id, message)

  <section class="roster">
    <h3>"Earlier wordings"</h3>
    if @wordings.failure is some(error) { <p role="alert">{error.message}</p> }
    for earlier in @wordings else [] if earlier.position < shown {
      <div class="earlier">
        <time>{locale.date_time(earlier.at)}</time>
        <p class="words" dir="auto">{earlier.text}</p>
      </div>
    }
  </section>
}

view Quotation(quote: Quote, on.go_to: Position) {
  match quote {
    :shown(excerpt) => <button class="plain quotation" on.click={on.go_to(excerpt.position)}>
      <strong>{wording.subject(excerpt.author)}</strong>
      <span class="quoted-words" dir="auto">{excerpt.text}</span>
      if excerpt.is_since_corrected { <span class="mark">"since corrected"</span> }
    </button>
    :hidden => <p class="quotation withheld">
      <Icon name={icons.eye_off}/>"Quotes a message that you weren't here for"
    </p>
    :taken_back => <p class="quotation withheld">
      <Icon name={icons.undo_2}/>"Quotes a message that was taken back"
    </p>
  }
}
