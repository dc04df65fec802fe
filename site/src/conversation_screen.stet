// One conversation: its history, and a place to write.
import ../../src/conversations
import ../../src/history
import ../../src/messages { Position }
import ./composer { Composer, NotSent }
import ./conversation_header { ConversationHeader, WayBack }
import ./message_dialogs { MessageDialogs, message_dialogs }
import ./quoting { Quoting }
import ./reading_place { reading_place }
import ./shell { ScreenTitle, Shell }
import ./timeline { Timeline }
import ./unread_bar { UnreadBar }
import ./unsent

// `start` is the line that the page begins at, and `show` is a message to go to once it has opened.
view ConversationScreen(
  id: Text,
  edit start: Position? = none,
  edit show: Position? = none,
) at "/c/{id}" in Shell {
  live details = await Server.conversations.details(id)
  live addressed_page = await Server.history.page(id, @start)
  live place = reading_place(id, @start, @addressed_page, on.set_start: @start = value)
  live dialogs = message_dialogs()

  task follow_link {
    run while @show is not none

    if @show is some(position) { @place.go_to(position) }
    @show = none
  }

  <ScreenTitle text={@details.title}/>
  <main class="pane">
    <ConversationHeader details={@details} on.go_to={@place.go_to(value)}/>
    <Timeline
      details={@details}
      place={@place}
      on.quote={
        unsent.set_quoting(id, Quoting.of(value))
        Window.focus("draft")
      }
      on.correct={@dialogs.correct(value)}
      on.show_replies={@dialogs.show_replies(value)}
    />
    <footer class="dock">
      <UnreadBar id={id} place={@place}/>
      if @details.is_present {
        <Composer
          details={@details}
          lines={@place.page.lines}
          seen_through={unread_bar.seen_through(@place)}
          on.sent={@place.jump_to_latest()}
        />
      } else {
        <NotSent id={id}/>
        <WayBack details={@details}/>
      }
    </footer>
  </main>
  <MessageDialogs dialogs={@dialogs} details={@details} on.go_to={@place.go_to(value)}/>
}
