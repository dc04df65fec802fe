// One conversation: its history, and a place to write.
import ../../src/conversations
import ../../src/history { Line }
import ../../src/messages { Position }
import ./composer { Composer }
import ./layout { BackToList }
import ./shell { ScreenTitle, Shell }
import ./timeline { Timeline }

view ConversationScreen(id: Text, edit start: Position? = none) at "/c/{id}" in Shell {
  live details = await Server.conversations.details(id)
  live page = await Server.history.page(id, @start)
  var quoting: Line? = none
  var target: Position? = none  // the line to scroll to and point out
  var returns = 0               // how many times the timeline has been sent back to its end

  fn go_to(position: Position) {
    @target = position
    if @page.lines.any(line => line.position == position) {
      Window.scroll_to("line-{position}")
    } else {
      @start = position
    }
  }

  fn go_to_latest() {
    @start = none
    @target = none
    @returns += 1
  }

  <ScreenTitle text={@details.title}/>
  <main class="pane">
    <header class="bar"><BackToList/><h1>{@details.title}</h1></header>
    <Timeline
      details={@details}
      page={@page}
      target={@target}
      returns={@returns}
      on.show_earlier={@start = value}
      on.go_to={go_to(value)}
      on.go_to_latest={go_to_latest()}
      on.quote={
        @quoting = value
        Window.focus("draft")
      }
    />
    <footer class="dock">
      if @details.is_present {
        <Composer
          details={@details}
          quoting={edit @quoting}
          seen_through={@page.lines.last()?.position}
          on.sent={go_to_latest()}
        />
      }
    </footer>
  </main>
}
