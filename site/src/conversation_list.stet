// A person's conversations, each with its last line and its unread count.
import avatar { Avatar }
import router
import text_search
import widgets/relative_time { RelativeTime }
import widgets/tabs
import ../../src/inbox { Summary }
import ./wording

table Filter | label: Str | when_empty: Str {
  every_one  | "All"      | "You have no conversations yet."
  unread     | "Unread"   | "You're all caught up."
  past       | "Past"     | "Conversations that you're no longer in are listed here."
}

fn Filter.keeps(self, summary: Summary) -> Bool {
  match self {
    :every_one => true
    :unread => summary.unread_count > 0
    :past => not summary.is_present
  }
}

pub view ConversationList(summaries: [Summary]) {
  var filter = Filter.every_one
  var search = ""
  live shown =
    summaries.filter(it => @filter.keeps(it) and text_search.contains(it.title, @search.trim()))

  <div class="list-tools">
    <input
      type="search"
      aria-label="Find a conversation"
      placeholder="Find a conversation"
      value={edit @search}
    />
    <tabs.Tabs
      id="filter"
      aria-label="Show"
      items={Filter.all}
      selected={@filter}
      on.select={@filter = value}
    >
      view label(choice) { {choice.label} }
    </tabs.Tabs>
  </div>
  <tabs.Panel id="filter" class="summaries">
    if @shown.is_empty() {
      <p class="list-note">
        if @search.is_blank() {
          {@filter.when_empty}
        } else {
          "No conversation here has that name."
        }
      </p>
    }
    <ul>
      for summary in @shown { <li><SummaryLink summary={summary}/></li> }
    </ul>
  </tabs.Panel>
}

view SummaryLink(summary: Summary) {
  <a
    class="summary"
    class.has-unread={summary.unread_count > 0}
    class.past={not summary.is_present}
    href="/c/{summary.id}"
    aria-current={if router.segments().get(1) == summary.id { "page" }}
  >
    <Avatar name={summary.title} aria-hidden="true"/>
    <strong class="clipped">{summary.title}</strong>
    <RelativeTime at={summary.last_line.at} is_past={true}/>
    <span class="summary-foot">
      <span class="preview clipped">{wording.describe(summary.last_line)}</span>
      if summary.unread_count > 0 {
        <span class="count">"{summary.unread_count}"<span class="sr-only">" unread"</span></span>
      }
    </span>
  </a>
}
