// What a writer can do about a message once it's sent.
part of state

const max_corrections = 10

pub spec fn State.is_writer(self, id: Str, person_id: Str, position: Position) -> Bool {
  @entries.row((id, position)) is some(saved)
    and saved.event is :wrote(_)
    and saved.author_id == person_id
    and saved.audience.has(person_id)
}

// Whether the newest line gives the message these words, and wasn't there before.
pub spec fn State.has_new_wording(
  self,
  before: State,
  id: Str,
  message: Position,
  text: MessageText,
) -> Bool {
  @conversations.row(id) is some(saved)
    and before.entries.row((id, saved.latest)) is none
    and @is_correction(id, saved.latest, message)
    and @words(id, saved.latest) == text
}

// A correction is a new line, for those who were there for the message and are there now.
pub fn State.correct(edit self, tx: Tx, id: Str, position: Position, text: MessageText) {
  // Its writer can, while they're in the conversation, 10 times, until it's taken back.
  spec is_allowed = old @is_present(id, tx.user_id)
    and old @is_writer(id, tx.user_id, position)
    and not old @is_taken_back(id, position)
  spec count = old @entries.count_by(it => it.corrections, (id, position))
  claim if succeeds { is_allowed }
  claim if old @is_valid() and is_allowed and count < 10 { succeeds }

  // It saves the words that were sent, unless they're the newest already, and marks nothing read.
  spec newest = old @newest_wording(Viewer { user_id: tx.user_id, conversation_id: id }, position)
  claim if succeeds {
    if old @words(id, newest) == text {
      identical(self, old self)
    } else {
      count < 10 and @has_new_wording(old self, id, position, text)
    }
  }

  claim identical(@memberships, old @memberships)

  var conversation = @as_member(tx, id)
  message = @own_message(tx, id, position)
  if message.is_taken_back { fail calls.invalid("That message was taken back.") }

  writer = Viewer { user_id: tx.user_id, conversation_id: id }
  if @text(writer, @newest_wording(writer, position)) == text { return }
  if @entries.count_by(it => it.corrections, (id, position)) >= max_corrections {
    fail calls.invalid("A message can only be corrected {max_corrections} times.")
  }

  audience = message.audience.filter(it => conversation.present.has(it))
  wording = @record_for(tx, id, edit conversation, audience, :corrected(position))
  @texts.insert((id, wording), Private(id, text))
  @conversations.put(id, conversation)
}

// This removes the words of every wording, and leaves their lines. It doesn't save when.
pub fn State.take_back(edit self, tx: Tx, id: Str, position: Position) {
  // Its writer always can, whether they're in or out, and however often. Nobody else can.
  claim if succeeds { old @is_writer(id, tx.user_id, position) }
  claim if old @is_valid() and old @is_writer(id, tx.user_id, position) { succeeds }

  // Each of its wordings is marked and loses its words. No other line changes, or is added.
  claim if succeeds {
    every key: EntryKey {
      if key.0 == id and (key.1 == position or old @is_correction(id, key.1, position)) {
        @is_taken_back(id, key.1) and @texts.row(key) is none
      } else {
        @entries.row(key) == old @entries.row(key) and @texts.row(key) == old @texts.row(key)
      }
    }
  }

  // Nor does any read position, or anything else that a list is sorted by.
  claim identical(self, State { ..old self, entries: @entries, texts: @texts })

  _ = @as_known(tx, id)
  _ = @own_message(tx, id, position)
  first: List<Position> = [position]
  wordings = first + @corrections_of(id, position)
  for done, wording in wordings {
    invariant every key: EntryKey {
      if key.0 == id and wordings[..done].has(key.1) {
        @entries.row(key) == (old @entries.row(key)).map(it => Entry { ..it, is_taken_back: true })
          and @texts.row(key) is none
      } else {
        @entries.row(key) == old @entries.row(key) and @texts.row(key) == old @texts.row(key)
      }
    }

    _ = @entries.update((id, wording), it => { it.is_taken_back = true })
    @texts.remove((id, wording))
  }
}
