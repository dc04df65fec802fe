// Who is in a conversation. Its host adds and removes people here.
import icons { Icon }
import widgets/dialog
import widgets/toasts
import ../../src/conversations { Details, Member }
import ./people_picker { Choice, PeoplePicker, PersonLabel }

pub view MembersSheet(details: Details, on.close) {
  action remove(person: Member) {
    skip if running

    detail = "They'll keep what they have, but they'll never see what's sent while they're out."
    if await dialog.confirm(
      "Remove {person.name}?",
      detail: detail,
      accept: "Remove",
      is_destructive: true,
    ) {
      await Server.conversations.remove_person(details.id, person.id)
    }
  }

  action add_back(person: Member) {
    skip if running

    await Server.conversations.add_people(details.id, [person.email])
    toasts.show("{person.name} is back.", kind: :success)
  }

  <dialog.Sheet
    side={:right}
    class="members"
    aria-label="People in this conversation"
    on.close={on.close()}
  >
    <div class="stack" tabindex="-1">
      <div class="row">
        <h2>"People"</h2>
        <button class="ghost icon end" aria-label="Close" on.click={on.close()}>
          <Icon name={icons.x}/>
        </button>
      </div>
      if details.may_manage { <AddForm details={details}/> }
      <section class="roster">
        <h3>
          if details.is_present { "In the conversation" } else { "In it when you left" }
        </h3>
        if details.present.is_empty() { <p class="muted">"Nobody else."</p> }
        for person in details.present {
          <div class="member">
            <PersonLabel name={person.plain_name} detail={person.email}/>
            if person.id == details.host.id {
              <span class="badge primary">"Host"</span>
            } else if details.may_manage {
              <button
                class="ghost small"
                aria-label="Remove {person.name}"
                on.click={remove(person)}
              >
                "Remove"
              </button>
            }
          </div>
        }
      </section>
      if not details.former.is_empty() {
        <section class="roster">
          <h3>"No longer in it"</h3>
          for person in details.former {
            <div class="member">
              <PersonLabel name={person.plain_name} detail={person.email}/>
              <button class="small" aria-label="Add {person.name} back" on.click={add_back(person)}>
                "Add back"
              </button>
            </div>
          }
        </section>
      }
    </div>
  </dialog.Sheet>
}

view AddForm(details: Details) {
  var choice = Choice {}

  <form
    on.submit={
      await Server.conversations.add_people(details.id, @choice.emails())
      @choice.chips = []
    }
  >
    <PeoplePicker
      label="Add people"
      choice={edit @choice}
      except={details.present.map(it => it.id)}
    />
    <div class="member">
      <small class="muted">"They'll see only what's sent from now on."</small>
      <button class="primary">"Add"</button>
    </div>
  </form>
}
