// A person's conversations, each with its last line and its unread count.
import avatar { Avatar }
import calls
import router
import widgets/relative_time { RelativeTime }
import widgets/tabs
import ../../src/inbox { Filter, ListPage, Summary }
import ../../src/search { SearchText }
import ./phrases

table label_of(filter: Filter) -> Str {
  :every_one => "All"
  :unread    => "Unread"
  :past      => "Past"
}

table when_empty(filter: Filter) -> Str {
  :every_one => "You have no conversations yet."
  :unread    => "You're all caught up."
  :past      => "Conversations that you're no longer in are listed here."
}

pub view ConversationList() {
  var filter = Filter.every_one
  var words: SearchText = ""
  var number = 0
  live latest = Server.inbox.list(@filter, @words, @number)
  live shown = calls.keep_previous(@latest)

  <div class="list-tools">
    <input
      type="search"
      aria-label="Find a conversation"
      placeholder="Find a conversation"
      maxlength="100"
      value={edit @words}
      on.input={@number = 0}
    />
    <tabs.Tabs
      id="filter"
      aria-label="Show"
      items={Filter.all}
      selected={@filter}
      on.select={
        @filter = value
        @number = 0
      }
    >
      view label(choice) { {label_of(choice)} }
    </tabs.Tabs>
  </div>
  <tabs.Panel id="filter" class="summaries">
    if @latest.failure is some(error) {
      <p class="list-note" role="alert">{error.message}</p>
    } else if @shown.value is some(page) {
      if page.summaries.is_empty() and not @shown.is_stale {
        <p class="list-note">
          if @words.is_blank() {
            {when_empty(@filter)}
          } else {
            "No conversation here has that name."
          }
        </p>
      }
      if page.number > 0 or page.has_older { <Pager page={page} on.turn={@number = value}/> }
      <ul>
        for summary in page.summaries { <li><SummaryLink summary={summary}/></li> }
      </ul>
    }
  </tabs.Panel>
}

view Pager(page: ListPage, on.turn: Int) {
  <nav class="list-pages" aria-label="Pages of conversations">
    <button class="ghost small" disabled={page.number == 0} on.click={on.turn(page.number - 1)}>
      "Newer"
    </button>
    <small class="muted" role="status">"Page {page.number + 1}"</small>
    <button class="ghost small" disabled={not page.has_older} on.click={on.turn(page.number + 1)}>
      "Older"
    </button>
  </nav>
}

view SummaryLink(summary: Summary) {
  <a
    class="summary"
    class.has-unread={summary.unread_count > 0}
    class.past={not summary.is_present}
    href={
      if summary.last_line.content is :corrected(message, _) {
        "/c/{summary.id}?show={message}"
      } else {
        "/c/{summary.id}"
      }
    }
    aria-current={if router.segments().get(1) == summary.id { "page" }}
  >
    <Avatar name={summary.title} aria-hidden="true"/>
    <strong class="clipped">{summary.title}</strong>
    <RelativeTime at={summary.last_line.at} is_past={true}/>
    <span class="summary-foot">
      <span class="preview clipped">{phrases.describe(summary.last_line)}</span>
      if summary.unread_count > 0 {
        <span class="count">"{summary.unread_count}"<span class="sr-only">" unread"</span></span>
      }
    </span>
  </a>
}
