// Starting a conversation.
import router
import widgets/combobox { Option }
import ../../src/conversations
import ./layout { BackToList, Field }
import ./people_picker { PeoplePicker }
import ./shell { ScreenTitle, Shell }

view NewScreen() at "/new" in Shell {
  var chosen: List<Option> = []

  <ScreenTitle text="New conversation"/>
  <main class="pane">
    <header class="bar"><BackToList/><h1>"New conversation"</h1></header>
    <div class="pane-body">
      <form
        on.submit={
          id = await Server.conversations.start(form)
          router.push("/c/{id}")
        }
      >
        <Field
          label="Name"
          name="title"
          placeholder="Lake weekend"
          required
          autocomplete="off"
          autofocus
        />
        <PeoplePicker label="People" chosen={edit @chosen}/>
        <p class="muted">
          "Pick people that you've talked with, or type the address that someone joined with. You'll be the host, so only you can add and remove people later."
        </p>
        <footer><button class="primary">"Start"</button></footer>
      </form>
    </div>
  </main>
}
