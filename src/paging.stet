// Stretches of a viewer's history, from the lines that `seen_by` lets them see.
part of state

// Up to `limit` positions from the viewer's history, oldest first.
pub fn State.positions_from(self, viewer: Viewer, first: Position, limit: Int) -> List<Position> {
  @seen_by(viewer).from((viewer.conversation_id, first)).limit(limit).keys().map(key => key.1)
}

// The same for those just before `end`, or else the newest.
pub fn State.positions_before(self, viewer: Viewer, end: Position?, limit: Int) -> List<Position> {
  earlier = @seen_by(viewer).before((viewer.conversation_id, end else Int.max_value()))
  earlier.reversed().limit(limit).keys().map(key => key.1).reversed()
}
