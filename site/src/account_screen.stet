// A user's own account.
import ../../src/account
import ../../src/contacts
import ./layout { BackToList, Field }
import ./people_picker { PersonLabel }
import ./shell { ScreenTitle, Shell }

view AccountScreen() at "/account" in Shell {
  live me = await Server.contacts.me()
  var is_changed = false

  <ScreenTitle text="Your account"/>
  <main class="pane">
    <header class="bar"><BackToList/><h1>"Your account"</h1></header>
    <div class="pane-body">
      <PersonLabel name={@me.name} detail={@me.email}/>
      <p class="muted">"Give this address to anyone who wants to add you to a conversation."</p>
      <h2>"Password"</h2>
      <form
        on.submit={
          @is_changed = false
          await Server.account.change_password(form)
          form.reset()
          @is_changed = true
        }
      >
        <Field
          label="Current password"
          name="old_password"
          type="password"
          required
          autocomplete="current-password"
        />
        <Field
          label="New password"
          name="new_password"
          type="password"
          required
          autocomplete="new-password"
        />
        <button class="primary">"Change password"</button>
        <p role="status">
          if @is_changed { "Your password has been changed." }
        </p>
      </form>
    </div>
  </main>
}
