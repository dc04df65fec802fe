// Blocks, which keep a host from adding someone, and hide that host's conversations from them.
part of state

// This blocks the conversation's host, and leaves it if the user is in it.
pub fn State.block_host(edit self, tx: Tx, id: Str) {
  // Anyone who was ever in it but its host can, and is then out of it.
  claim succeeds == (old @was_ever_in(id, tx.user_id) and not old @is_host(id, tx.user_id))
  claim if succeeds {
    every other: Text {
      @is_present(id, other) == (old @is_present(id, other) and other != tx.user_id)
    }
  }

  // It adds just that block.
  claim if succeeds {
    every pair: (Text, Text) {
      @has_blocked(pair.0, pair.1)
        == (old @has_blocked(pair.0, pair.1) or (pair.0 == tx.user_id and old @is_host(id, pair.1)))
    }
  }

  // No read position moves, and no other conversation changes. If they were out, nothing else does.
  claim every key: (Text, Text) {
    @read_position(key.0, key.1) == old @read_position(key.0, key.1)
  }

  claim every other: Text {
    if other != id { @conversations.row(other) == old @conversations.row(other) }
  }

  claim if not old @is_present(id, tx.user_id) {
    identical(self, State { ..old self, blocks: @blocks })
  }

  conversation = @as_known(tx, id)
  if conversation.host_id == tx.user_id { fail calls.invalid("You can't block yourself.") }

  @blocks.put((tx.user_id, conversation.host_id), Block {})
  if conversation.present.has(tx.user_id) { @see_out(tx, id, conversation, tx.user_id) }
}

pub fn State.unblock(edit self, tx: Tx, host_id: Str) {
  // It always works, lifts just that block, and changes nothing else.
  claim identical(self, State { ..old self, blocks: @blocks })
  claim every pair: (Text, Text) {
    @has_blocked(pair.0, pair.1)
      == (old @has_blocked(pair.0, pair.1) and not (pair.0 == tx.user_id and pair.1 == host_id))
  }

  @blocks.remove((tx.user_id, host_id))
}
