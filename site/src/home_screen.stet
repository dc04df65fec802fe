// What's beside the list until a conversation is opened.
import icons { Icon }
import ./shell { ScreenTitle, Shell }

view HomeScreen() at "/" in Shell {
  <ScreenTitle text="Conversations"/>
  <main class="home">
    <h1>"Talk with just the people in the room"</h1>
    <Promises/>
    <a class="button primary" href="/new">"Start a conversation"</a>
  </main>
}

// What makes this app different. Visitors see it too.
pub view Promises() {
  <ul class="promises">
    <li>
      <Icon name={icons.door_open}/>
      <p>
        <strong>"Come and go"</strong>"Step out of a conversation, and be added back when it suits."
      </p>
    </li>
    <li>
      <Icon name={icons.eye_off}/>
      <p>
        <strong>"Only for who was there"</strong>
        "Nobody sees what was sent while they were out, even as a quotation."
      </p>
    </li>
    <li>
      <Icon name={icons.check_check}/>
      <p>
        <strong>"Know who has read it"</strong>
        "“Read by all” means everyone who was there when it was sent."
      </p>
    </li>
  </ul>
}
