// Who is in a conversation. Its host adds and removes people here.
import icons { Icon }
import notices { Notices }
import widgets/dialog
import widgets/toasts
import ../../src/contacts { Emails }
import ../../src/conversations { Details }
import ./people_picker { Choice, PeoplePicker }
import ./person_label { PersonLabel }

pub view MembersSheet(details: Details, on.close) {
  action remove(person_id: Text, name: Text) {
    skip if running for person_id

    detail = "They'll keep what they have, but they'll never see what's sent while they're out."
    if await dialog.confirm(
      "Remove {name}?",
      detail: detail,
      accept: "Remove",
      is_destructive: true,
    ) {
      await Server.conversations.remove_person(details.id, person_id)
    }
  }

  action add_back(email: Text, name: Text) {
    skip if running for email

    await Server.conversations.add_people(details.id, [email])
    toasts.show("{name} is back.", kind: :success)
  }

  <dialog.Sheet
    side={:right}
    class="members"
    aria-label="People in this conversation"
    on.close={on.close()}
  >
    <div class="stack" tabindex="-1">
      <div class="row">
        <h2>"People"</h2>
        <button class="ghost icon end" aria-label="Close" on.click={on.close()}>
          <Icon name={icons.x}/>
        </button>
      </div>
      if details.may_manage { <AddForm details={details}/> }
      <section class="roster">
        <h3>
          if details.is_present { "In the conversation" } else { "In it when you left" }
        </h3>
        if details.present.is_empty() { <p class="muted">"Nobody else."</p> }
        for person in details.present {
          <div class="member">
            <PersonLabel name={person.plain_name} detail={person.email}/>
            if person.id == details.host.id {
              <span class="badge primary">"Host"</span>
            } else if details.may_manage {
              <button
                class="ghost small"
                aria-label="Remove {person.name}"
                on.click={remove(person.id, person.name)}
              >
                "Remove"
              </button>
            }
          </div>
        }
      </section>
      if not details.former.is_empty() {
        <section class="roster">
          <h3>"No longer in it"</h3>
          for person in details.former {
            <div class="member">
              <PersonLabel name={person.plain_name} detail={person.email}/>
              <button
                class="small"
                aria-label="Add {person.name} back"
                on.click={add_back(person.email, person.name)}
              >
                "Add back"
              </button>
            </div>
          }
        </section>
      }
    </div>
  </dialog.Sheet>
}

view AddForm(details: Details) {
  var choice = Choice {}

  // The form doesn't wait for this, or it would take nobody else until these were saved.
  action add() {
    overlap if running

    on_their_way = Server.conversations.add_people.pending.flat_map(call => call.args.emails)
    chosen = @choice.emails()
    is_second_press = not chosen.is_empty() and chosen.all(it => on_their_way.has(it))
    if is_second_press { return }

    // If nobody was chosen, the server says so.
    emails: Emails = chosen.filter(it => not on_their_way.has(it))
    await Server.conversations.add_people(details.id, emails)
    @choice.chips.retain(it => not emails.has(it.value))
  }

  <form on.submit={add()}>
    <PeoplePicker
      label="Add people"
      choice={edit @choice}
      except={details.present.map(it => it.id)}
    />
    <div class="member">
      <small class="muted">"They'll see only what's sent from now on."</small>
      <button class="primary">"Add"</button>
    </div>
    <Notices class="form-error"/>
  </form>
}
