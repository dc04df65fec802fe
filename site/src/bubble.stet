// One message, with what it quotes and who has read it.
import avatar { Avatar }
import icons { Icon }
import locale
import widgets/dialog
import widgets/menus
import ../../src/conversations { Details }
import ../../src/history { Line, Message, Quote }
import ../../src/messages { Position }
import ./phrases
import ./receipt { ReceiptLine }

pub view Bubble(
  line: Line,
  message: Message,
  details: Details,
  is_continued: Bool,
  on.quote,
  on.correct,
  on.show_replies,
  on.go_to: Position,
) {
  <article class="message" class.mine={line.author.is_me} class.continued={is_continued}>
    <Byline line={line} is_continued={is_continued}/>
    <div class="bubble-row">
      <div class="bubble">
        if message.quote is some(quote) { <Quotation quote={quote} on.go_to={on.go_to(value)}/> }
        <p class="words" dir="auto">{message.text}</p>
        if message.wording != line.position {
          <menus.Popover class="plain mark" popup_label="Earlier wordings">
            view label() { "Corrected" }
            <EarlierWordings id={details.id} message={line.position} shown={message.wording}/>
          </menus.Popover>
        }
      </div>
      if details.is_present {
        <button
          class="ghost icon small message-button"
          aria-label="Quote {message.text.first_bytes(60)}"
          data-tip="Quote"
          on.click={on.quote()}
        >
          <Icon name={icons.reply}/>
        </button>
      }
      if line.author.is_me {
        <menus.Menu
          class="ghost icon small message-button"
          aria-label="Change {message.text.first_bytes(60)}"
        >
          view label() { <Icon name={icons.ellipsis}/> }
          if details.is_present {
            <menus.MenuItem on.click={on.correct()}>"Correct"</menus.MenuItem>
          }
          <menus.MenuItem
            on.click={take_back(MessageId { conversation_id: details.id, position: line.position })}
          >
            "Take back"
          </menus.MenuItem>
        </menus.Menu>
      }
    </div>
    if message.reply_count > 0 {
      <button class="plain reply-count" aria-haspopup="dialog" on.click={on.show_replies()}>
        <Icon name={icons.message_square_reply}/>{phrases.reply_count(message.reply_count)}
      </button>
    }
    <ReceiptLine receipt={message.receipt} details={details}/>
  </article>
}

pub view TakenBack(line: Line) {
  <article class="message" class.mine={line.author.is_me}>
    <Byline line={line} is_continued={false}/>
    <p class="bubble taken-back"><Icon name={icons.undo_2}/>"Message taken back"</p>
  </article>
}

view Byline(line: Line, is_continued: Bool) {
  if not line.author.is_me and not is_continued {
    <Avatar name={line.author.plain_name} aria-hidden="true"/>
  }
  <p class="byline" class.sr-only={is_continued}>
    <strong>{phrases.subject(line.author)}</strong>
    <time>{locale.moment_time(line.at)}</time>
  </p>
}

// `running for` takes just one parameter, and two conversations can have the same position.
data MessageId { conversation_id: Text, position: Position }

action take_back(message: MessageId) {
  skip if running for message

  detail = "Its words will go for everyone, even those who have left, though they may have read them already. This can't be undone."
  if await dialog.confirm(
    "Take this message back?",
    detail: detail,
    accept: "Take it back",
    is_destructive: true,
  ) {
    await Server.messages.take_back(message.conversation_id, message.position)
  }
}

view EarlierWordings(id: Str, message: Position, shown: Position) {
  live wordings = Server.history.wordings(id, message)

  <section class="roster">
    <h3>"Earlier wordings"</h3>
    if @wordings.failure is some(error) { <p role="alert">{error.message}</p> }
    for earlier in @wordings else [] if earlier.position < shown {
      <div class="earlier">
        <time>{locale.date_time(earlier.at)}</time>
        <p class="words" dir="auto">{earlier.text}</p>
      </div>
    }
  </section>
}

view Quotation(quote: Quote, on.go_to: Position) {
  match quote {
    :shown(excerpt) => <button class="plain quotation" on.click={on.go_to(excerpt.position)}>
      <strong>{phrases.subject(excerpt.author)}</strong>
      <span class="quoted-words" dir="auto">{excerpt.text}</span>
      if excerpt.is_since_corrected { <span class="mark">"since corrected"</span> }
    </button>
    :hidden => <p class="quotation withheld">
      <Icon name={icons.eye_off}/>"Quotes a message that you weren't here for"
    </p>
    :taken_back => <p class="quotation withheld">
      <Icon name={icons.undo_2}/>"Quotes a message that was taken back"
    </p>
  }
}
