import json
import server/scenarios { TestClient, anonymous }
import ./account { joined, signed_in }
import ./main { play }
import ./people { invited }

with scenarios

pub fn emails_of(names: [Str]) -> List<Text> { names.map(name => "{name}@example.com") }

pub fn started(host: TestClient, guests: [Str], title: Title = "Trip") -> Text {
  host.send(Server.conversations.start(title, emails_of(guests)))
}

pub fn add(host: TestClient, id: Str, name: Str) {
  host.send(Server.conversations.add_people(id, emails_of([name])))
}

pub fn remove(host: TestClient, id: Str, guest: TestClient) {
  guest_id = guest.send(Server.conversations.details(id)).my_id
  host.send(Server.conversations.remove_person(id, guest_id))
}

fn names_present(viewer: TestClient, id: Str) -> List<Text> {
  viewer.send(Server.conversations.details(id)).present.map(it => it.name)
}

test "the host adds people, removes them and adds them again" {
  play(() => {
    (ann, bo, _) = (joined("ann"), joined("bo"), joined("cy"))
    id = started(ann, ["bo", " BO", "ann"])
    expect names_present(bo, id) == ["ann", "bo"]
    remove(ann, id, bo)
    expect remove(ann, id, bo) fails e and e.message == "They're no longer in this conversation."
    add(ann, id, "cy")
    add(ann, id, "bo")
    expect add(ann, id, "bo") fails e and e.message == "They're already in this conversation."
    expect names_present(bo, id) == ["ann", "bo", "cy"]
  })
}

test "nobody else adds or removes anyone, or comes back by themselves" {
  play(() => {
    (ann, bo, _) = (joined("ann"), joined("bo"), joined("cy"))
    id = started(ann, ["bo"])
    expect add(bo, id, "cy") fails e and e.kind is :forbidden
    expect remove(bo, id, ann) fails e and e.kind is :forbidden
    bo.send(Server.conversations.leave(id))
    expect add(bo, id, "bo") fails e and e.kind is :forbidden
    expect bo.send(Server.conversations.rejoin(id)) fails e and e.kind is :forbidden
  })
}

test "a host who has left has to rejoin before adding or removing anyone" {
  play(() => {
    (ann, bo, _) = (joined("ann"), joined("bo"), joined("cy"))
    id = started(ann, ["bo"])
    ann.send(Server.conversations.leave(id))
    expect add(ann, id, "cy") fails e and e.message == "You're no longer in this conversation."
    expect remove(ann, id, bo) fails e and e.kind is :forbidden
    ann.send(Server.conversations.rejoin(id))
    add(ann, id, "cy")
    expect names_present(bo, id) == ["ann", "bo", "cy"]
  })
}

test "people who were never in it together don't learn of each other" {
  play(() => {
    (ann, bo, cy) = (joined("ann"), joined("bo"), joined("cy"))
    id = started(ann, ["bo"])
    bo.send(Server.conversations.leave(id))
    add(ann, id, "cy")
    expect names_present(bo, id) == ["ann"]
    expect cy.send(Server.conversations.details(id)).former.is_empty()
    expect bo.send(Server.contacts.mine()).map(it => it.name) == ["ann"]
    expect cy.send(Server.contacts.mine()).map(it => it.name) == ["ann"]
    expect ann.send(Server.contacts.mine()).map(it => it.email) == emails_of(["bo", "cy"])
  })
}

test "a stranger can't tell that a conversation exists, and nor can an admin" {
  play(() => {
    id = started(joined("ann"), [])
    expect anonymous().send(Server.conversations.details(id)) fails e and e.kind is :signed_out
    for stranger in [joined("mal"), signed_in("admin")] {
      expect stranger.send(Server.conversations.details(id)) fails e and e.kind is :not_found
      expect add(stranger, id, "mal") fails e and e.kind is :not_found
      expect stranger.send(Server.conversations.leave(id)) fails e and e.kind is :not_found
      expect stranger.send(Server.conversations.rejoin(id)) fails e and e.kind is :not_found
    }
  })
}

test "if one address is unknown, disabled or only invited, nobody is added" {
  play(() => {
    (ann, _, admin) = (joined("ann"), joined("bo"), signed_in("admin"))
    admin.send(Server.people.set_disabled(invited("disabled").1, true))
    admin.send(Server.people.invite("Invited", "invited@example.com", :member))
    id = started(ann, [])
    for name in ["unknown", "disabled", "invited"] {
      expect ann.send(Server.conversations.add_people(id, emails_of(["bo", name]))) fails e
        and e.message.starts_with("Nobody can be reached here at {name}@example.com.")
    }

    expect names_present(ann, id) == ["ann"]
  })
}

test "only the host renames it, and someone who is out keeps the old name" {
  play(() => {
    (ann, bo) = (joined("ann"), joined("bo"))
    id = started(ann, ["bo"])
    renaming = Server.conversations.rename(id, Edit.of("Trip", "Bo's party"))
    expect bo.send(renaming) fails e and e.kind is :forbidden
    remove(ann, id, bo)
    _ = ann.send(renaming)
    expect bo.send(Server.conversations.details(id)).title == "Trip"
    expect ann.send(Server.conversations.rename(id, Edit.of("Trip", "Late"))) fails e
      and e.code == "changed_elsewhere"
    add(ann, id, "bo")
    expect bo.send(Server.conversations.details(id)).title == "Bo's party"
  })
}

test "a list of addresses may have repeats, but can't be long enough to hold up other writers" {
  play(() => {
    (ann, _) = (joined("ann"), joined("bo"))
    id = started(ann, [])
    (count, padding) = each((100, 0), (101, 0), (20_000, 0), (1, 100_000))
    emails = json.encode(List.filled(count, " ".repeat(padding) + "bo@example.com"))
    replies = [
      ann.post("/_calls/conversations/start", `{"title":"Trip","emails":` + emails + `}`),
      ann.post("/_calls/conversations/add_people", `{"id":"` + id + `","emails":` + emails + `}`),
    ]
    for reply in replies {
      expect reply.status() == if count == 100 { 200 } else { 400 }
    }
  })
}
