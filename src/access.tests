import calls { Edit }
import server/access_test { Customer }
import server/scenarios { Reply, TestClient, anonymous, move_clock, wait }
import server/two_worlds
import ./account { joined, joined_as, signed_in }
import ./blocks { block }
import ./conversations { add, remove, started }
import ./history { lines_of }
import ./main { play }
import ./messages { reword, write }
import ./people { id_of, invited }
import ./inbox
import ./contacts
import ./search

// This fails if a user can see or change what's another's, or use what's only for staff. It finds
// each export by itself.
test "each route keeps users apart" with scenarios {
  set_time_limit(5m)
  access_test.run(play, set_up_users, [
    :shared("/_calls/account/join"),
    :shared("/_calls/reset/*"),
  ])
}

// The leaver above only tries the requests that the test happens to make up.
test "someone whose account is disabled can't use their conversation until it's enabled"
    with scenarios {
  play(() => {
    (admin, (ann, ann_id), (bo, bo_id)) = (signed_in("admin"), invited("ann"), invited("bo"))
    (id, bos) = (started(ann, []), started(bo, ["ann"]))
    hello = write(ann, id, "Hello")
    admin.send(Server.people.set_disabled(ann_id, true))
    for reply in use_everything(ann, id, hello, bo_id, bos) { expect reply.status() == 401 }

    admin.send(Server.people.set_disabled(ann_id, false))
    for reply in use_everything(signed_in("ann"), id, hello, bo_id, bos) {
      expect reply.status() == 200
    }
  })
}

fn use_everything(host: TestClient, id: Str, position: Int, bo_id: Str, bos: Str) -> List<Reply> {
  [
    host.post_call(Server.inbox.list()),
    host.post_call(Server.contacts.mine()),
    host.post_call(Server.conversations.details(id)),
    host.post_call(Server.history.page(id, none)),
    host.post_call(Server.history.wordings(id, position)),
    host.post_call(Server.history.replies(id, position)),
    host.post_call(Server.search.find(id, "Hello")),
    host.post_call(Server.messages.send(id, "Again", position, none)),
    host.post_call(Server.messages.correct(id, position, "Hello again")),
    host.post_call(Server.messages.take_back(id, position)),
    host.post_call(Server.messages.mark_read(id, position)),
    host.post_call(Server.conversations.rename(id, Edit.of("Trip", "Lake"))),
    host.post_call(Server.conversations.add_people(id, ["bo@example.com"])),
    host.post_call(Server.conversations.remove_person(id, bo_id)),
    host.post_call(Server.conversations.leave(id)),
    host.post_call(Server.conversations.rejoin(id)),
    host.post_call(Server.blocks.block_host(bos)),
    host.post_call(Server.blocks.mine()),
    host.post_call(Server.blocks.unblock(bo_id)),
  ]
}

// The first test lets a `:shared` route send anything. This one plays a scene twice, changing only
// a secret, and fails if any route then sends an outsider something different.
test "a stranger isn't shown a member's email address" with scenarios {
  set_time_limit(5m)
  two_worlds.run(play, worlds => {
    (admin, (bo, _)) = (signed_in("admin"), invited("bo"))
    id = started(bo, [])
    add(bo, id, "admin")
    block(bo, started(admin, ["bo"]))
    bo.send(Server.messages.mark_read(id, write(bo, id, "Hello")))
    _ = worlds.secretly_either(
      owner: admin,
      outsiders: [bo, anonymous()],
      () => admin.post_call(Server.people.invite("Ann", "ann@example.com", :member)),
      () => admin.post_call(Server.people.invite("Ann", "amy@example.com", :member)),
    )
  })
}

test "someone who was away can't tell whether anything was said" with scenarios {
  set_time_limit(5m)
  is_added_back = each(false, true)
  two_worlds.run(play, worlds => {
    (ann, bo) = (joined("ann"), invited("bo").0)
    id = started(ann, ["bo"])
    hello = write(ann, id, "Hello")
    remove(ann, id, bo)
    _ = worlds.secretly(
      owner: ann,
      outsiders: [bo],
      () => ann.post_call(Server.messages.send(id, "Party", none, none)),
    )

    wait(1s)
    if is_added_back { add(ann, id, "bo") }
    bo.send(Server.messages.mark_read(id, hello))
    add(bo, started(bo, []), "ann")
  })
}

test "someone who is out can't tell that it was renamed, or that people came and went"
    with scenarios {
  set_time_limit(5m)
  two_worlds.run(play, worlds => {
    (ann, bo, cy, _) = (joined("ann"), invited("bo").0, joined("cy"), joined("di"))
    id = started(ann, ["bo", "cy"])
    hello = write(ann, id, "Hello")
    bo.send(Server.conversations.leave(id))
    _ = worlds.secretly(owner: ann, outsiders: [bo], () => all_accepted([
      ann.post_call(Server.conversations.rename(id, Edit.of("Trip", "Bo's party"))),
      ann.post_call(Server.conversations.add_people(id, ["di@example.com"])),
      cy.post_call(Server.conversations.leave(id)),
      ann.post_call(Server.conversations.leave(id)),
    ]))

    bo.send(Server.messages.mark_read(id, hello))
    add(bo, started(bo, []), "ann")
  })
}

// Bo is rightly shown the name and the people once he's in, so the secret puts those back.
test "someone who is added can't tell what was done and undone while they were out" with scenarios {
  set_time_limit(5m)
  was_in_before = each(false, true)
  two_worlds.run(play, worlds => {
    (ann, bo, cy, di) = (joined("ann"), invited("bo").0, joined("cy"), joined("di"))
    id = started(ann, ["cy"])
    if was_in_before {
      add(ann, id, "bo")
      remove(ann, id, bo)
    }

    _ = worlds.secretly(owner: ann, outsiders: [bo], () => all_accepted([
      ann.post_call(Server.conversations.rename(id, Edit.of("Trip", "Bo's party"))),
      ann.post_call(Server.conversations.add_people(id, ["di@example.com"])),
      di.post_call(Server.messages.send(id, "I'll bring the cake", none, none)),
      di.post_call(Server.conversations.leave(id)),
      ann.post_call(Server.conversations.leave(id)),
      ann.post_call(Server.conversations.rejoin(id)),
      ann.post_call(Server.conversations.rename(id, Edit.of("Bo's party", "Trip"))),
    ]))

    wait(1s)
    add(ann, id, "bo")
    bo.send(Server.messages.mark_read(id, write(bo, id, "Hello")))
    _ = write(cy, id, "Welcome")
    add(bo, started(bo, []), "ann")
  })
}

test "a name doesn't show that its namesake came and went while the reader was out" with scenarios {
  set_time_limit(5m)
  is_added_back = each(false, true)
  two_worlds.run(play, worlds => {
    (ann, bo) = (joined("ann"), invited("bo").0)
    (lee, roy) = (joined_as("lee", "Sam"), joined_as("roy", "Sam"))
    id = started(ann, ["bo", "lee"])
    hello = write(lee, id, "Hello")
    bo.send(Server.conversations.leave(id))
    _ = worlds.secretly(owner: ann, outsiders: [bo], () => all_accepted([
      ann.post_call(Server.conversations.add_people(id, ["roy@example.com"])),
      roy.post_call(Server.conversations.leave(id)),
    ]))

    wait(1s)
    if is_added_back { add(ann, id, "bo") }
    bo.send(Server.messages.mark_read(id, hello))
    add(bo, started(bo, []), "ann")
  })
}

test "a latecomer can't tell when the conversation was started" with scenarios {
  set_time_limit(5m)
  two_worlds.run(play, worlds => {
    (ann, bo) = (joined("ann"), invited("bo").0)
    _ = worlds.secretly_either(
      owner: ann,
      outsiders: [bo],
      () => start_after(ann, 10s),
      () => start_after(ann, 1s),
    )

    id = copy ann.send(Server.inbox.list()).summaries[0].id
    add(ann, id, "bo")
    bo.send(Server.messages.mark_read(id, write(bo, id, "Hello")))
    expect remove(bo, id, ann) fails e and e.kind is :forbidden
    add(bo, started(bo, []), "ann")
    _ = bo.send(Server.inbox.list(:every_one, "Trip", 0))
  })
}

fn start_after(host: TestClient, delay: Duration) -> Reply {
  wait(delay)
  host.post_call(Server.conversations.start("Trip", []))
}

test "a host who is out can't tell that anyone wrote or left" with scenarios {
  set_time_limit(5m)
  two_worlds.run(
    play,
    worlds => {
      (ann, bo, cy) = (invited("ann").0, joined("bo"), joined("cy"))
      id = started(ann, ["bo", "cy"])
      hello = write(bo, id, "Hello")
      ann.send(Server.conversations.leave(id))
      _ = worlds.secretly(owner: bo, outsiders: [ann], () => all_accepted([
        cy.post_call(Server.messages.send(id, "I'm off too", hello, none)),
        cy.post_call(Server.conversations.leave(id)),
      ]))

      ann.send(Server.messages.mark_read(id, hello))
      block(ann, started(cy, ["ann"]))
      add(ann, started(ann, []), "bo")
    },
    except: ["POST /_calls/conversations/rejoin"],
  )  // Once she's back, she sees who is there.
}

test "a stranger, or an admin, gets the same replies whether or not a conversation exists"
    with scenarios {
  set_time_limit(5m)
  two_worlds.run(play, worlds => {
    (ann, bo, admin) = (joined("ann"), invited("bo").0, signed_in("admin"))
    _ = worlds.secretly(
      owner: ann,
      outsiders: [bo, admin],
      () => ann.post_call(Server.conversations.start("Party", [])),
    )

    own = started(bo, [])
    add(bo, own, "ann")
    block(bo, started(admin, ["bo"]))
    bo.send(Server.messages.mark_read(own, write(bo, own, "Hello")))
  })
}

test "nobody else can tell that there's a block, until the host tries to add its maker"
    with scenarios {
  set_time_limit(5m)
  two_worlds.run(
    play,
    worlds => {
      (bo, mal, admin) = (joined("bo"), invited("mal").0, signed_in("admin"))
      (left, stayed) = (started(mal, ["bo"]), started(mal, ["bo", "admin"]))
      remove(mal, left, bo)
      _ = worlds.secretly(owner: bo, outsiders: [mal, admin], () => all_accepted([
        bo.post_call(Server.blocks.block_host(left)),
      ]))

      mal.send(Server.messages.mark_read(stayed, write(mal, stayed, "Hello")))
    },
    except: ["POST /_calls/conversations/start", "POST /_calls/conversations/add_people"],
  )
}

// A step that was refused would leave nothing to give away. Returns the first reply.
fn all_accepted(replies: [Reply]) -> Reply {
  for reply in replies { expect reply.status() == 200 }
  replies[0]
}

test "a quotation tells a latecomer, or an admin, nothing of the message" with scenarios {
  set_time_limit(5m)
  two_worlds.run(play, worlds => {
    (ann, bo, admin) = (joined("ann"), invited("bo").0, signed_in("admin"))
    id = started(ann, [])
    _ = worlds.secretly_either(
      owner: ann,
      outsiders: [bo, admin],
      () => ann.post_call(Server.messages.send(id, "Party", none, none)),
      () => ann.post_call(Server.messages.send(id, "A quiet dinner", none, none)),
    )

    secret = lines_of(ann, id)[1].position
    add(ann, id, "bo")
    bo.send(Server.messages.mark_read(id, write(ann, id, "As I said", quoting: secret)))
    _ = bo.post_call(Server.messages.send(id, "What?", secret, secret))
    _ = bo.post_call(Server.history.page(id, secret))
    expect remove(bo, id, ann) fails e and e.kind is :forbidden
    add(bo, started(bo, []), "ann")
  })
}

// Bo joined after the message, or was out for the correction, or was out for it and is back.
test "someone who didn't get a correction can't tell that there was one" with scenarios {
  set_time_limit(5m)
  (was_there, is_in_after) = each((false, true), (true, false), (true, true))
  two_worlds.run(play, worlds => {
    (ann, bo, cy) = (joined("ann"), invited("bo").0, joined("cy"))
    id = started(ann, if was_there { ["bo", "cy"] } else { ["cy"] })
    plan = write(ann, id, "We leave at 6")
    if was_there { remove(ann, id, bo) } else { add(ann, id, "bo") }
    _ = worlds.secretly(owner: ann, outsiders: [bo], () => all_accepted([
      ann.post_call(Server.messages.correct(id, plan, "We leave at 7")),
    ]))

    wait(1s)
    if was_there and is_in_after { add(ann, id, "bo") }
    cy.send(Server.messages.mark_read(id, plan))
    expect remove(bo, id, ann) fails e and e.kind is :forbidden
    own = started(bo, [])
    add(bo, own, "ann")
    bo.send(Server.messages.mark_read(own, reword(bo, own, write(bo, own, "Hi"), "Hello")))
  })
}

test "the next line's position doesn't show a missed correction, even if the clock is behind"
    with scenarios {
  play(() => {
    (ann, bo) = (joined("ann"), joined("bo"))
    id = started(ann, [])
    plan = write(ann, id, "We leave at 6")
    add(ann, id, "bo")
    move_clock(-5h)
    (first, second) = (write(bo, id, "One"), write(bo, id, "Two"))
    _ = reword(ann, id, plan, "We leave at 7")
    third = write(bo, id, "Three")
    _ = (reword(ann, id, plan, "We leave at 8"), reword(ann, id, plan, "We leave at 9"))
    fourth = reword(bo, id, third, "Four")
    expect third - second == second - first and fourth - third == second - first
  })
}

test "someone who never saw a message can't tell that it was taken back, even from its quotation"
    with scenarios {
  set_time_limit(5m)
  two_worlds.run(play, worlds => {
    (ann, bo) = (joined("ann"), invited("bo").0)
    id = started(ann, [])
    pin = write(ann, id, "PIN 4821")
    add(ann, id, "bo")
    reply = write(ann, id, "As I said", quoting: reword(ann, id, pin, "PIN 1234"))
    _ = worlds.secretly(owner: ann, outsiders: [bo], () => all_accepted([
      ann.post_call(Server.messages.take_back(id, pin)),
    ]))

    _ = bo.post_call(Server.messages.send(id, "What?", pin, reply))
    _ = bo.post_call(Server.messages.correct(id, pin, "What?"))
    _ = bo.post_call(Server.messages.take_back(id, pin))
    _ = bo.post_call(Server.history.wordings(id, pin))
    expect remove(bo, id, ann) fails e and e.kind is :forbidden
    add(bo, started(bo, []), "ann")
  })
}

// Bo is out, and gets back in afterward or doesn't.
test "nothing shows when a message was taken back, or what it was corrected to meanwhile"
    with scenarios {
  set_time_limit(5m)
  is_added_back = each(false, true)
  two_worlds.run(play, worlds => {
    (ann, bo) = (joined("ann"), invited("bo").0)
    id = started(ann, ["bo"])
    pin = write(ann, id, "PIN 4821")
    remove(ann, id, bo)
    _ = worlds.secretly_either(
      owner: ann,
      outsiders: [bo],
      () => {
        _ = reword(ann, id, pin, "PIN 1234")
        wait(10s)
        ann.post_call(Server.messages.take_back(id, pin))
      },
      () => ann.post_call(Server.messages.take_back(id, pin)),
    )

    wait(1s)
    if is_added_back { add(ann, id, "bo") }
    bo.send(Server.messages.mark_read(id, pin))
    expect remove(bo, id, ann) fails e and e.kind is :forbidden
    add(bo, started(bo, []), "ann")
  })
}

// Bo saw the plan, and then missed its correction and an aside. He's out for the reply, or is back.
test "replies show neither one that was missed, nor what a hidden quotation is of" with scenarios {
  set_time_limit(5m)
  is_back = each(false, true)
  two_worlds.run(play, worlds => {
    (ann, bo) = (joined("ann"), invited("bo").0)
    id = started(ann, ["bo"])
    plan = write(ann, id, "We leave at 6")
    _ = write(bo, id, "Fine", quoting: plan)
    remove(ann, id, bo)
    (seven, aside) = (reword(ann, id, plan, "We leave at 7"), write(ann, id, "Bo is slow"))
    if is_back { add(ann, id, "bo") }
    _ = worlds.secretly_either(
      owner: ann,
      outsiders: [bo],
      () => ann.post_call(
        Server.messages.send(id, "See", if is_back { seven } else { plan }, none)
      ),
      () => ann.post_call(Server.messages.send(id, "See", aside, none)),
    )

    for position in [plan, seven, aside] { _ = bo.post_call(Server.history.replies(id, position)) }
    bo.send(Server.messages.mark_read(id, plan))
    expect remove(bo, id, ann) fails e and e.kind is :forbidden
    add(bo, started(bo, []), "ann")
  })
}

// List what a lower role may use after `except`, so that a route that's added later is refused too.
const only_for_admins = """
  /_calls/people/* except /_calls/people/list /_calls/people/invite /_calls/people/withdraw
  /_calls/people/set_disabled
  """

// This is called for each of two users, on one server. If the test can't make an export work, it
// prints a line to add here, and a release waits for that.
fn set_up_users(name: Str) -> Customer {
  (user, signed_out, admin) = (joined(name), joined("old-{name}"), signed_in("admin"))
  expect signed_out.post("/_calls/sign_out", "").status() == 204
  ((clerk, _), (leaver, leaver_id)) =
    (invited("clerk-{name}", :staff), invited("left-{name}", :staff))

  // The test makes up requests of its own, and has the admin demote and disable the conversation's
  // first guest. So that has to be a spare. A leaver in that place is disabled before their turn,
  // and the test then says that they "couldn't use any route, even before being removed".
  _ = joined("guest-{name}")
  id = started(user, ["guest-{name}"], "Trip for {name}")
  add(user, id, "left-{name}")
  _ = write(leaver, id, "Goodbye from {name}")
  hello = write(user, id, "Hello from {name}")
  user.send(Server.messages.correct(id, hello, "Hello there from {name}"))

  // The test only gets `correct` to work if the newest line is one of the user's own messages.
  user.send(Server.messages.send(id, "Again from {name}", hello, hello))
  user.send(Server.messages.mark_read(id, hello))
  block(user, started(joined("pest-{name}"), [name], "Spam for {name}"))
  admin.send(Server.people.invite("new-{name}", "new-{name}@example.com", :member))
  admin.send(Server.people.withdraw(id_of(admin, "new-{name}")))
  Customer {
    people: [user],
    staff: [copy admin, copy clerk],
    staff_only: ["/_calls/people/*"],
    refused: [(signed_out, "/_calls/account/my_name"), (clerk, only_for_admins)],
    leavers: [(leaver, admin.new_call(Server.people.set_disabled(leaver_id, true)))],
  }
}
