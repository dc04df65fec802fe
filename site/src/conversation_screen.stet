// One conversation: its history, and a place to write.
import icons { Icon }
import ../../src/conversations
import ../../src/history { Line }
import ../../src/messages { Position }
import ./composer { Composer, NotSent }
import ./conversation_header { ConversationHeader, WayBack }
import ./correct_dialog { CorrectDialog }
import ./reading_place { reading_place }
import ./replies_dialog { RepliesDialog }
import ./shell { ScreenTitle, Shell }
import ./timeline { Timeline }
import ./unsent { Quoting }

// `start` is the line that the page begins at, and `show` is a message to go to once it has opened.
view ConversationScreen(
  id: Text,
  edit start: Position? = none,
  edit show: Position? = none,
) at "/c/{id}" in Shell {
  live details = await Server.conversations.details(id)
  live addressed_page = await Server.history.page(id, @start)
  live place = reading_place(id, @start, @addressed_page, on.set_start: @start = value)
  live page = @place.page
  var correcting: Line? = none
  var replied_to: Position? = none  // the message whose replies are open

  // A read position covers everything before it, including what's too old to be on this page.
  live has_first_unread = @page.lines.any(line => line.position == @page.first_unread)

  fn show_replies(message: Position) {
    @replied_to = message
    Server.refresh()  // A screen that had fallen behind would have an older count than the list.
  }

  task follow_link {
    run while @show is not none

    if @show is some(position) { @place.go_to(position) }
    @show = none
  }

  <ScreenTitle text={@details.title}/>
  <main class="pane">
    <ConversationHeader details={@details} on.go_to={@place.go_to(value)}/>
    <Timeline
      details={@details}
      place={@place}
      on.quote={
        unsent.set_quoting(id, Quoting.of(value))
        Window.focus("draft")
      }
      on.correct={@correcting = value}
      on.show_replies={show_replies(value)}
    />
    <footer class="dock">
      if @page.first_unread is some(first) {
        <div class="unread-bar">
          <button class="link" data-tip="Go to the first" on.click={@place.go_to(first)}>
            {@page.unread_count.with_noun("unread message", "unread messages")}
          </button>
          if @place.last_line is some(last) and (@has_first_unread or @place.has_newest_line) {
            <button class="small" on.click={await Server.messages.mark_read(id, last)}>
              <Icon name={icons.check_check}/>
              if @place.has_newest_line { "Mark as read" } else { "Mark these as read" }
            </button>
          }
        </div>
      }
      if @details.is_present {
        <Composer
          details={@details}
          lines={@page.lines}
          seen_through={
            if @has_first_unread and @place.is_at_end { @place.last_line } else { none }
          }
          on.sent={@place.jump_to_latest()}
        />
      } else {
        <NotSent id={id}/>
        <WayBack details={@details}/>
      }
    </footer>
  </main>
  if @replied_to is some(position) {
    <RepliesDialog
      id={id}
      message={position}
      on.pick={@place.go_to(value)}
      on.close={@replied_to = none}
    />
  }
  if @correcting is some(line) and line.content is :message(message) {
    <CorrectDialog
      key={line.position}
      details={@details}
      position={line.position}
      message={message}
      on.close={@correcting = none}
    />
  }
}
