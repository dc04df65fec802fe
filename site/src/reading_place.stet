// A reader's place in a history: which page of it they have, and where they are on that page.
import calls
import ../../src/history { History }
import ../../src/messages { Position }

// Where the page begins. `hold_page`, `release_held_page` and `leave_full_page` make the moves that
// happen by themselves, and a press makes the others.
//
//   Was     Becomes  When
//   newest  held     the reader leaves the end
//   held    newest   a line comes while they're at the end
//   from    newest   the page fills up while they're at the end
//   any     from     they show earlier lines, or go to one that isn't on the page
//   any     newest   they jump to the latest, or send a message
type Anchor =
  | newest          // The last 50 lines, so each new one pushes the oldest off.
  | held(Position)  // Up to 200 from here, so that nothing moves. A reload forgets this.
  | from(Position)  // The same, but it's `start` in the address, so a reload opens there.

// `start` is in the screen's address, and `addressed_page` is the page that it names.
pub helper reading_place(
  id: Text,
  start: Position?,
  addressed_page: History,
  on.set_start: Position?,
) {
  // ## Which page

  var held_at: Position? = none

  live anchor: Anchor = match (start, @held_at) {
    (some(line), _) => :from(line)
    (none, some(line)) => :held(line)
    (none, none) => :newest
  }

  // Unless the page is held, this is the same call as the screen's, and is only made once.
  live anchored_page = Server.history.page(id, start else @held_at)
  live last_to_arrive = calls.keep_previous(@anchored_page)
  pub live page = @last_to_arrive.value else addressed_page

  live first_line = @page.lines.first()?.position
  pub live last_line = @page.lines.last()?.position
  pub live has_newest_line = @page.later is none

  // Whether the page is scrolled to its end, where the timeline follows new lines.
  pub var is_at_end = true

  fn has_line(position: Position?) -> Bool { @page.lines.any(line => line.position == position) }

  fn begin_at(position: Position?) {
    on.set_start(position)
    @held_at = none
  }

  task hold_page {
    run while @anchor is :newest and not @is_at_end

    @held_at = addressed_page.lines.first()?.position
  }

  task release_held_page {
    run while @held_at is not none and @is_at_end
    restart on @first_line

    if not @has_newest_line { return }  // This is only the end of an older page.
    last = @last_line
    await until @last_line != last or not @has_newest_line
    @held_at = none
  }

  task leave_full_page {
    run while @anchor is :from(_) and @is_at_end
    restart on @first_line

    if not @has_newest_line { return }
    await until not @has_newest_line
    on.set_start(none)
  }

  // ## Where on it

  // The line that the reader last went to. It's pointed out, and scrolled to once it has come.
  pub var target: Position? = none
  live has_target = has_line(@target)

  // The line that was at the top when they asked for earlier ones, until those have come.
  var resume_at: Position? = none

  // The timeline goes back to its end whenever this changes.
  pub var jumps_to_latest = 0

  task scroll_to_target {
    run while @has_target
    restart on @target

    // A box that was at its end goes back there when the new lines are laid out, so wait for that.
    for _ in 0..2 { _ = await Window.next_frame() }
    if @target is some(position) { scroll_to(position) }
  }

  task resume_below_earlier_lines {
    run while @resume_at is not none and @resume_at != @first_line

    if @resume_at is some(position) { scroll_to(position) }
    @resume_at = none
  }

  // ## What the reader does

  pub fn scrolled(is_now_at_end: Bool) { @is_at_end = is_now_at_end }

  pub fn go_to(position: Position) {
    @target = position
    if has_line(position) { scroll_to(position) } else { begin_at(position) }
  }

  pub fn show_earlier(first: Position) {
    @resume_at = @first_line
    begin_at(first)
  }

  pub fn jump_to_latest() {
    begin_at(none)
    @is_at_end = true
    @target = none
    @jumps_to_latest += 1
  }
}

// The id that the timeline gives this line's element.
pub fn line_id(position: Position) -> HtmlName { "line-{position}" }

fn scroll_to(position: Position) { Window.scroll_to(line_id(position)) }
