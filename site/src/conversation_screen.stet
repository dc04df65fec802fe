// One conversation: its history, and a place to write.
import calls
import icons { Icon }
import ../../src/conversations
import ../../src/history { Line }
import ../../src/messages { Position }
import ./composer { Composer, NotSent }
import ./conversation_header { ConversationHeader, WayBack }
import ./correct_dialog { CorrectDialog }
import ./replies_dialog { RepliesDialog }
import ./shell { ScreenTitle, Shell }
import ./timeline { Timeline }
import ./unsent { Quoting }

// `show` is a message to go to once the screen has opened.
view ConversationScreen(
  id: Text,
  edit start: Position? = none,
  edit show: Position? = none,
) at "/c/{id}" in Shell {
  live details = await Server.conversations.details(id)
  live opened = await Server.history.page(id, @start)

  // With no `start`, each new line pushes the oldest off the page. So a reader who scrolls away
  // from the end has it held at its first line. That's kept out of the address, or a reload would
  // open there. While nothing is held, these two queries are one call.
  var held_at: Position? = none
  live wanted = Server.history.page(id, @start else @held_at)
  live shown = calls.keep_previous(@wanted)
  live page = @shown.value else @opened

  live first_shown = @page.lines.first()?.position
  live last_shown = @page.lines.last()?.position
  var target: Position? = none  // the line to scroll to and point out
  var returns = 0               // how many times the timeline has been sent back to its end
  var is_at_end = true
  var correcting: Line? = none
  var replied_to: Position? = none  // the message whose replies are open

  // A read position covers everything before it, including what's too old to be on this page.
  live has_first_unread = @page.lines.any(line => line.position == @page.first_unread)

  fn start_at(position: Position?) {
    @start = position
    @held_at = none
  }

  fn go_to(position: Position) {
    @target = position
    if @page.lines.any(line => line.position == position) {
      Window.scroll_to("line-{position}")
    } else {
      start_at(position)
    }
  }

  fn go_to_latest() {
    start_at(none)
    @is_at_end = true
    @target = none
    @returns += 1
  }

  fn show_replies(message: Position) {
    @replied_to = message
    Server.refresh()  // A screen that had fallen behind would have an older count than the list.
  }

  task hold_page {
    run while not @is_at_end and @start is none and @held_at is none

    @held_at = @opened.lines.first()?.position
  }

  // For a reader at the end, the next line lets go of a held page. One that has a `start` is kept
  // until it's too full to take another.
  task follow_new_lines {
    run while @is_at_end
    restart on @first_shown

    if @page.later is not none { return }  // This is only the end of an older page.
    last = @last_shown
    await until @last_shown != last or @page.later is not none
    @held_at = none
    await until @page.later is not none
    @start = none
  }

  task follow_link {
    run while @show is not none

    if @show is some(position) { go_to(position) }
    @show = none
  }

  <ScreenTitle text={@details.title}/>
  <main class="pane">
    <ConversationHeader details={@details} on.go_to={go_to(value)}/>
    <Timeline
      details={@details}
      page={@page}
      target={@target}
      returns={@returns}
      is_at_end={edit @is_at_end}
      on.show_earlier={start_at(value)}
      on.go_to={go_to(value)}
      on.go_to_latest={go_to_latest()}
      on.quote={
        unsent.set_quoting(id, Quoting.of(value))
        Window.focus("draft")
      }
      on.correct={@correcting = value}
      on.show_replies={show_replies(value)}
    />
    <footer class="dock">
      if @page.first_unread is some(first) {
        <div class="unread-bar">
          <button class="link" data-tip="Go to the first" on.click={go_to(first)}>
            {@page.unread_count.with_noun("unread message", "unread messages")}
          </button>
          if @last_shown is some(last) and (@has_first_unread or @page.later is none) {
            <button class="small" on.click={await Server.messages.mark_read(id, last)}>
              <Icon name={icons.check_check}/>
              if @page.later is none { "Mark as read" } else { "Mark these as read" }
            </button>
          }
        </div>
      }
      if @details.is_present {
        <Composer
          details={@details}
          lines={@page.lines}
          seen_through={if @has_first_unread and @is_at_end { @last_shown } else { none }}
          on.sent={go_to_latest()}
        />
      } else {
        <NotSent id={id}/>
        <WayBack details={@details}/>
      }
    </footer>
  </main>
  if @replied_to is some(position) {
    <RepliesDialog id={id} message={position} on.pick={go_to(value)} on.close={@replied_to = none}/>
  }
  if @correcting is some(line) and line.content is :message(message) {
    <CorrectDialog
      key={line.position}
      details={@details}
      position={line.position}
      message={message}
      on.close={@correcting = none}
    />
  }
}
