// The scrolling history, with its days, its notices and its gaps.
import icons { Icon }
import locale
import ../../src/conversations { Details }
import ../../src/history { Gap, Line }
import ../../src/messages { Position }
import ./bubble { Bubble, TakenBack }
import ./phrases
import ./reading_place { line_id, reading_place }

pub view Timeline(
  details: Details,
  place: reading_place,
  on.quote: Line,
  on.correct: Line,
  on.show_replies: Position,
) {
  live page = place.page

  <div
    class="timeline"
    role="log"
    aria-label="Messages"
    tabindex="0"
    follow={place.jumps_to_latest}
    on.scroll={place.scrolled(event.is_following)}
  >
    <div class="lines">
      if @page.earlier is some(earlier) {
        <button class="small more" on.click={place.show_earlier(earlier)}>
          "Show earlier messages"
        </button>
      }
      for i, line in @page.lines {
        previous: read Line? = @page.lines[..i].last()
        if line.gap_before is some(gap) { <GapBefore gap={gap} until={line.at}/> }
        if starts_day(line, previous) { <h2 class="day">{locale.moment_date(line.at, :full)}</h2> }
        <div
          id={line_id(line.position)}
          class="line"
          class.target={line.position == place.target}
          class.first-unread={line.position == @page.first_unread}
        >
          if line.content is :message(message) {
            <Bubble
              line={line}
              message={message}
              details={details}
              is_continued={continues(line, previous)}
              on.quote={on.quote(line)}
              on.correct={on.correct(line)}
              on.show_replies={on.show_replies(line.position)}
              on.go_to={place.go_to(value)}
            />
          } else if line.content is :taken_back {
            <TakenBack line={line}/>
          } else if line.content is :corrected(message, _) {
            <p class="notice">
              <button class="plain correction" on.click={place.go_to(message)}>
                <span>{phrases.describe(line)}</span><time>{locale.moment_time(line.at)}</time>
              </button>
            </p>
          } else {
            <p class="notice">
              <span>{phrases.describe(line)}</span><time>{locale.moment_time(line.at)}</time>
            </p>
          }
        </div>
      }
      if @page.later is some(later) {
        <button class="small more" on.click={place.go_to(later)}>"Show later messages"</button>
      } else if not details.is_present {
        <GapBand title="You're away" detail="Anything sent now stays with those who are there."/>
      }
    </div>
  </div>
  if not place.is_at_end or not place.has_newest_line or @page.lines.is_empty() {
    <div class="to-latest">
      <button class="small" on.click={place.jump_to_latest()}>
        <Icon name={icons.arrow_down}/>"Jump to latest"
      </button>
    </div>
  }
}

fn starts_day(line: Line, previous: read Line?) -> Bool {
  earlier = previous else return true
  locale.local_date(earlier.at) != locale.local_date(line.at)
}

// Messages that one person sends in quick succession share a heading.
fn continues(line: Line, previous: read Line?) -> Bool {
  earlier = previous else return false
  earlier.content is :message(_)
    and earlier.author == line.author
    and line.at - earlier.at < 5m
    and not starts_day(line, previous)
}

view GapBefore(gap: Gap, until: Moment) {
  match gap {
    :before_joining => <GapBand
      title="Before you joined"
      detail="Anything sent earlier stays with those who were there."
    />
    :away(since) => <GapBand title="You were away" detail={phrases.period(since, until)}/>
  }
}

view GapBand(title: Str, detail: Str) {
  <div class="gap"><strong><Icon name={icons.eye_off}/>{title}</strong><small>{detail}</small></div>
}
