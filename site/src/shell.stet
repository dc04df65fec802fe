// The frame for someone who is signed in: their conversations, and beside those the open screen.
import avatar { Avatar }
import icons { Icon }
import router
import tab
import widgets/menus
import ../../src/account
import ../../src/inbox
import ./conversation_list { ConversationList }
import ./layout { Brand, Layout }

pub view Shell(children: view()) in Layout {
  live name = await Server.account.my_name()
  live is_staff = await Server.account.is_staff()

  task live { await Server.follow_changes() }

  // A hidden tab stops following changes, but its title still has to show the count.
  task refresh_while_hidden {
    run while not tab.visible

    loop {
      await sleep(30s)
      Server.refresh()
    }
  }

  <div class="frame" class.at-home={router.segments().is_empty()}>
    <aside class="sidebar">
      <header class="bar">
        <Brand/>
        <a class="button small end" href="/new" aria-label="New conversation">
          <Icon name={icons.square_pen}/>"New"
        </a>
      </header>
      <ConversationList/>
      <footer><AccountMenu name={@name} is_staff={@is_staff}/></footer>
    </aside>
    children()
  </div>
}

// A screen's title, after the number of unread messages in all conversations.
pub view ScreenTitle(text: Str) {
  live list = Server.inbox.list()
  live unread_count = @list?.total_unread else 0

  <title>
    {if @unread_count > 0 { "({@unread_count}) {text} · Alcove" } else { "{text} · Alcove" }}
  </title>
}

view AccountMenu(name: Str, is_staff: Bool) {
  <menus.Menu class="ghost account-menu" aria-label="Account menu">
    view label() {
      <Avatar name={name}/> <span class="clipped">{name}</span> <Icon
        name={icons.chevrons_up_down}
      />
    }
    <menus.MenuLink href="/account">"Your account"</menus.MenuLink>
    if is_staff {
      <menus.MenuLink href="/people">"All accounts"</menus.MenuLink>
    }
    <menus.MenuItem on.click={Server.sign_out("/")}>"Sign out"</menus.MenuItem>
  </menus.Menu>
}
