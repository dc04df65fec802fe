// A person's conversations, with what's new in each.
import server/backend { User }
import ./history { Line }
import ./own_view { is_own_line }
import ./state { State, Viewer }

pub data Summary { key id: Text, title: Text, is_present: Bool, unread_count: Int, last_line: Line }

// The most recently active come first, going by what the user can see.
export query list(user: User, db: State) -> List<Summary> {
  claim succeeds and every id: Text {
    result.any(row => row.id == id) == db.was_ever_in(id, user.id)
  }

  claim succeeds and every row in result { row.title == db.title_known_to(row.id, user.id) }
  claim succeeds and every row in result { is_own_line(db, row.id, user.id, row.last_line) }
  claim succeeds
    and every row in result { row.unread_count == db.unread_count(db.viewer(user, row.id)) }
  claim succeeds
    and every i in 1..result.size { result[i - 1].last_line.at >= result[i].last_line.at }

  summaries = db.viewers(user).map(viewer => summary(db, viewer))
  summaries.sorted_by(it => it.last_line.at).reversed()
}

fn summary(db: State, viewer: Viewer) -> Summary {
  conversation = db.conversation(viewer)
  Summary {
    id: viewer.conversation_id,
    title: conversation.title,
    is_present: conversation.present.has(viewer.user_id),
    unread_count: db.unread_count(viewer),
    last_line: history.line_at(db, viewer, conversation.latest),
  }
}
