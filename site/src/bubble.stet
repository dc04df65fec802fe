// One message, with what it quotes and who has read it.
import avatar { Avatar }
import icons { Icon }
import locale
import ../../src/conversations { Details }
import ../../src/history { Line, Message, Quote }
import ../../src/messages { Position }
import ./receipt { ReceiptLine }
import ./wording

pub view Bubble(
  line: Line,
  message: Message,
  details: Details,
  is_continued: Bool,
  on.quote,
  on.go_to: Position,
) {
  <article class="message" class.mine={line.author.is_me} class.continued={is_continued}>
    if not line.author.is_me and not is_continued {
      <Avatar name={line.author.plain_name} aria-hidden="true"/>
    }
    <p class="byline" class.sr-only={is_continued}>
      <strong>{wording.subject(line.author)}</strong>
      <time>{locale.moment_time(line.at)}</time>
    </p>
    <div class="bubble-row">
      <div class="bubble">
        if message.quote is some(quote) { <Quotation quote={quote} on.go_to={on.go_to(value)}/> }
        <p class="words" dir="auto">{message.text}</p>
      </div>
      if details.is_present {
        <button
          class="ghost icon small quote-button"
          aria-label="Quote {message.text.first_bytes(60)}"
          data-tip="Quote"
          on.click={on.quote()}
        >
          <Icon name={icons.reply}/>
        </button>
      }
    </div>
    <ReceiptLine receipt={message.receipt} details={details}/>
  </article>
}

view Quotation(quote: Quote, on.go_to: Position) {
  match quote {
    :shown(excerpt) => <button class="plain quotation" on.click={on.go_to(excerpt.position)}>
      <strong>{wording.subject(excerpt.author)}</strong>
      <span class="quoted-words" dir="auto">{excerpt.text}</span>
    </button>
    :hidden => <p class="quotation withheld">
      <Icon name={icons.eye_off}/>"Quotes a message that you weren't here for"
    </p>
  }
}
