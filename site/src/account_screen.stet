// A user's own account.
import ../../src/account
import ../../src/blocks
import ../../src/contacts { Contact }
import ./layout { BackToList, Field }
import ./shell { ScreenTitle, Shell }
import ./person_label { PersonLabel }

view AccountScreen() at "/account" in Shell {
  live me = await Server.contacts.me()
  live blocked = await Server.blocks.mine()
  var is_changed = false

  <ScreenTitle text="Your account"/>
  <main class="pane">
    <header class="bar"><BackToList/><h1>"Your account"</h1></header>
    <div class="pane-body">
      <PersonLabel name={@me.name} detail={@me.email}/>
      <p class="muted">"Give this address to anyone who wants to add you to a conversation."</p>
      <h2>"Password"</h2>
      <form
        on.submit={
          @is_changed = false
          await Server.account.change_password(form)
          form.reset()
          @is_changed = true
        }
      >
        <Field
          label="Current password"
          name="old_password"
          type="password"
          required
          autocomplete="current-password"
        />
        <Field
          label="New password"
          name="new_password"
          type="password"
          required
          autocomplete="new-password"
        />
        <button class="primary">"Change password"</button>
        <p role="status">
          if @is_changed { "Your password has been changed." }
        </p>
      </form>
      <h2>"Blocked people"</h2>
      <BlockedPeople people={@blocked}/>
    </div>
  </main>
}

view BlockedPeople(people: [Contact]) {
  <div class="roster blocked">
    <p class="muted">
      if people.is_empty() {
        "You haven't blocked anyone."
      } else {
        "They can't add you to a conversation, and those that they host are hidden from your list."
      }
    </p>
    for person in people {
      <div class="member">
        <PersonLabel name={person.name} detail={person.email}/>
        <button
          class="small"
          aria-label="Unblock {person.name} ({person.email})"
          on.click={await Server.blocks.unblock(person.id)}
        >
          "Unblock"
        </button>
      </div>
    }
  </div>
}
