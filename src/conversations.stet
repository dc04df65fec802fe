// Starting a conversation.
import server/backend { Tx }
import ./state { State }

pub type Title = state.Title

// Returns the new conversation's id.
export mutation start(edit db: State, edit tx: Tx, title: Title) -> Text {
  db.start(edit tx, title)
}
