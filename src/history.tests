import server/scenarios { TestClient, wait }
import ./account { joined }
import ./conversations { add, remove, started }
import ./main { play }
import ./messages { reword, write, write_notes }

with scenarios

pub fn lines_of(reader: TestClient, id: Str) -> List<Line> {
  reader.send(Server.history.page(id, none)).lines
}

pub fn messages_in(lines: [Line]) -> List<Message> {
  lines.filter_map(line => if line.content is :message(message) {
    some(copy message)
  } else {
    none
  })
}

pub fn texts_of(reader: TestClient, id: Str) -> List<Text> {
  messages_in(lines_of(reader, id)).map(message => message.text)
}

test "a history has a gap for each time that its reader was out" {
  play(() => {
    (ann, bo) = (joined("ann"), joined("bo"))
    id = started(ann, [])
    _ = write(ann, id, "Before")
    add(ann, id, "bo")
    _ = write(ann, id, "During")
    wait(1m)
    remove(ann, id, bo)
    wait(1h)
    _ = write(ann, id, "Away")
    expect texts_of(bo, id) == ["During"]

    add(ann, id, "bo")
    _ = write(ann, id, "Back")
    expect texts_of(bo, id) == ["During", "Back"]
    lines = lines_of(bo, id)
    gaps: List<Gap?> = [:before_joining, none, none, :away(lines[2].at), none]
    expect lines.map(line => line.gap_before) == gaps
    expect lines_of(ann, id).all(line => line.gap_before is none)
  })
}

test "a quotation is hidden from someone who missed it, even inside another" {
  play(() => {
    (ann, bo) = (joined("ann"), joined("bo"))
    id = started(ann, [])
    secret = write(ann, id, "Secret")
    add(ann, id, "bo")
    _ = write(bo, id, "Said what?", quoting: write(ann, id, "As I said", quoting: secret))

    expect messages_in(lines_of(ann, id))[1].quote is some(:shown(excerpt))
      and excerpt.text == "Secret"
    for_bo = messages_in(lines_of(bo, id))
    expect for_bo[0].quote is some(:hidden)
    expect for_bo[1].quote is some(:shown(reply)) and reply.text == "As I said"
    expect not bo.post_call(Server.history.page(id, none)).contains("Secret")
  })
}

test "a quotation keeps its wording, and each reader has just the wordings that they got" {
  play(() => {
    (ann, bo, cy, di) = (joined("ann"), joined("bo"), joined("cy"), joined("di"))
    id = started(ann, ["bo", "cy", "di"])
    plan = write(ann, id, "At 6")
    remove(ann, id, cy)
    seven = reword(ann, id, plan, "At 7")
    add(ann, id, "cy")
    expect write(cy, id, "What?", quoting: seven) fails e
      and e.message == "You can only quote a message that you can see."
    _ = write(bo, id, "Fine", quoting: seven)
    remove(ann, id, di)
    _ = reword(ann, id, plan, "At 8")

    for (reader, is_since_corrected) in [(bo, true), (di, false)] {
      expect messages_in(lines_of(reader, id))[1].quote is some(:shown(excerpt))
        and (excerpt.position, excerpt.text) == (plan, "At 7")
        and excerpt.is_since_corrected == is_since_corrected
    }

    expect messages_in(lines_of(cy, id))[1].quote is some(:hidden)
    expect wordings_of(bo, id, plan) == ["At 6", "At 7", "At 8"]
    expect wordings_of(cy, id, plan) == ["At 6", "At 8"]
    expect wordings_of(di, id, plan) == ["At 6", "At 7"]
    expect wordings_of(cy, id, each(seven, -1)) fails e
      and e.message == "We couldn't find that message."
  })
}

pub fn wordings_of(reader: TestClient, id: Str, message: Position) -> List<Text> {
  reader.send(Server.history.wordings(id, message)).map(it => it.text)
}

// The words of the listed replies, which have to be as many as the history counts.
pub fn replies_of(reader: TestClient, id: Str, message: Position) -> List<Text> {
  Replies { count, latest } = reader.send(Server.history.replies(id, message))
  expect latest.size == min(count, 50) and count == count_under(reader, id, message)
  latest.map(it => it.text)
}

fn count_under(reader: TestClient, id: Str, message: Position) -> Int {
  match reader.send(Server.history.page(id, message)).lines[0].content {
    :message(shown) => shown.reply_count
    else => 0
  }
}

test "each reader has just the replies that they saw, to the wordings that they got" {
  play(() => {
    (ann, bo, cy, di) = (joined("ann"), joined("bo"), joined("cy"), joined("di"))
    id = started(ann, ["bo", "cy"])
    plan = write(ann, id, "At 6")
    early = write(bo, id, "Too early", quoting: plan)
    remove(ann, id, cy)
    _ = (write(bo, id, "Cy can't", quoting: plan), reword(bo, id, early, "Far too early"))
    seven = reword(ann, id, plan, "At 7")
    expect replies_of(cy, id, plan) == ["Too early"]

    add(ann, id, "cy")
    add(ann, id, "di")
    _ = (write(bo, id, "Better", quoting: seven), write(cy, id, "6 suits me", quoting: plan))
    _ = write(bo, id, "Worse", quoting: reword(ann, id, plan, "At 8"))
    expect replies_of(ann, id, plan)
      == ["Far too early", "Cy can't", "Better", "6 suits me", "Worse"]
    expect replies_of(cy, id, plan) == ["Too early", "6 suits me", "Worse"]

    notice = lines_of(di, id)[0].position
    for (reader, position) in [(di, plan), (di, notice), (ann, seven), (ann, Int.max_value())] {
      expect reader.send(Server.history.replies(id, position)) fails e
        and e.message == "We couldn't find that message."
    }

    expect joined("mal").send(Server.history.replies(id, plan)) fails e
      and e.message == "We couldn't find that conversation."
  })
}

test "the last 50 replies are listed, whichever wordings they quote and whichever are taken back" {
  play(() => {
    (ann, bo) = (joined("ann"), joined("bo"))
    id = started(ann, ["bo"])
    plan = write(ann, id, "At 6")
    seven = reword(ann, id, plan, "At 7")
    for number in 1..=110 {
      write_notes(bo, id, number, number, quoting: if number % 2 == 0 { plan } else { seven })
    }

    expect replies_of(ann, id, plan) == List.filled_by(50, i => "Note {61 + i}.")
    expect count_under(ann, id, plan) == 110

    bo.send(Server.messages.take_back(id, write(bo, id, "Oops", quoting: plan)))
    bo.send(Server.messages.take_back(id, lines_of(bo, id)[48].position))
    expect replies_of(ann, id, plan) == List.filled_by(50, i => "Note {60 + i}.")
    expect count_under(ann, id, plan) == 109

    ann.send(Server.messages.take_back(id, plan))
    expect replies_of(ann, id, plan).is_empty()
  })
}

test "a long history can be walked in both directions, and no line is skipped" {
  play(() => {
    ann = joined("ann")
    id = started(ann, [])
    write_notes(ann, id, 1, 260)

    var history = ann.send(Server.history.page(id, none))
    for (first, last) in [(211, 260), (161, 260), (111, 260), (61, 260), (11, 210)] {
      expect messages_in(history.lines).map(it => it.text)
        == List.filled_by(last - first + 1, i => "Note {first + i}.")
      expect (history.later is none) == (last == 260)
      history = ann.send(Server.history.page(id, history.earlier))
    }

    expect history.lines[0].content is :started(_) and history.earlier is none
    expect messages_in(ann.send(Server.history.page(id, history.later)).lines)[0].text
      == "Note 200."
    expect ann.send(Server.history.page(id, Int.max_value())).lines.is_empty()
  })
}
