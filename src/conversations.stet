// Starting a conversation.
import server/backend { Tx, User }
import ./state { Conversation, State }

pub type Title = state.Title

// Returns the new conversation's id.
export mutation start(user: User, edit db: State, edit tx: Tx, title: Title) -> Text {
  id = tx.new_id()
  db.conversations.insert(id, Conversation { title, host_id: user.id, present: [user.id] })
  id
}
