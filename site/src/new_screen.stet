// Starting a conversation.
import router
import ../../src/conversations { Title }
import ./layout { BackToList, Field }
import ./people_picker { Choice, PeoplePicker }
import ./shell { ScreenTitle, Shell }

view NewScreen() at "/new" in Shell {
  var choice = Choice {}

  fn start(title: Title) {
    id = await Server.conversations.start(title, @choice.emails())
    router.push("/c/{id}")
  }

  <ScreenTitle text="New conversation"/>
  <main class="pane">
    <header class="bar"><BackToList/><h1>"New conversation"</h1></header>
    <div class="pane-body">
      <form on.submit={await start(form)}>
        <Field
          label="Name"
          name="title"
          placeholder="Lake weekend"
          required
          autocomplete="off"
          autofocus
        />
        <PeoplePicker label="People" choice={edit @choice}/>
        <p class="muted">
          "Pick people that you've talked with, or type the address that someone joined with. You'll be the host, so only you can add and remove people later."
        </p>
        <footer><button class="primary">"Start"</button></footer>
      </form>
    </div>
  </main>
}
