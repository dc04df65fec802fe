// A conversation's name and people, and the ways out of it and back in.
import avatar { Avatar }
import icons { Icon }
import locale
import widgets/dialog
import widgets/floating { Placement }
import widgets/menus
import ../../src/blocks
import ../../src/conversations { Details }
import ../../src/messages { Position }
import ./layout { BackToList }
import ./members_sheet { MembersSheet }
import ./rename_dialog { RenameDialog }
import ./search_dialog { SearchDialog }

type Panel = members | rename | search

pub view ConversationHeader(details: Details, on.go_to: Position) {
  var open: Panel? = none
  live names = details.present.filter(it => it.id != details.my_id).map(it => it.name)

  <header class="bar">
    <BackToList/>
    <div class="heading">
      <h1 class="clipped">{details.title}</h1>
      <small class="clipped muted">
        if not details.is_present {
          "You're no longer in it"
        } else if @names.is_empty() {
          "Just you"
        } else {
          "With {locale.list(@names)}"
        }
      </small>
    </div>
    <button class="ghost icon" aria-label="Search" data-tip="Search" on.click={@open = :search}>
      <Icon name={icons.search}/>
    </button>
    <button class="ghost" aria-label="People" data-tip="People" on.click={@open = :members}>
      <span class="faces" aria-hidden="true">
        for person in details.present[..min(details.present.size, 4)] {
          <Avatar name={person.plain_name}/>
        }
      </span>
      <Icon name={icons.users}/>
      <span class="head-count">"{details.present.size}"</span>
    </button>
    // A question is dropped if its control goes. So one item blocks whether a guest is in or out,
    // and a host can't keep them from it by removing them and adding them back.
    if details.is_present or details.may_block {
      <menus.Menu class="ghost icon" aria-label="More" placement={Placement { align: :end }}>
        view label() { <Icon name={icons.ellipsis_vertical}/> }
        if details.may_manage {
          <menus.MenuItem on.click={@open = :members}>"Add or remove people"</menus.MenuItem>
          <menus.MenuItem on.click={@open = :rename}>"Rename"</menus.MenuItem>
        }
        if details.is_present {
          <menus.MenuItem on.click={leave(details)}>"Leave conversation"</menus.MenuItem>
        }
        if details.may_block {
          <menus.MenuItem on.click={block_host(details)}>
            if details.is_present { "Leave and block" } else { "Block" }
          </menus.MenuItem>
        }
      </menus.Menu>
    }
  </header>
  if @open == :search {
    <SearchDialog id={details.id} on.pick={on.go_to(value)} on.close={@open = none}/>
  }
  if @open == :rename {
    <RenameDialog details={details} on.close={@open = none}/>
  }
  if @open == :members {
    <MembersSheet details={details} on.close={@open = none}/>
  }
}

action leave(details: Details) {
  skip if running

  way_back: Text = if details.may_manage {
    "You can rejoin whenever you like. Until then, nobody can be added or removed."
  } else if details.has_blocked_host {
    "Only {details.host.name} can add you back, and only once you've unblocked them."
  } else {
    "Only {details.host.name} can add you back."
  }

  detail =
    "You'll keep what you have, but you'll never see what's sent while you're away. {way_back}"
  if await dialog.confirm(
    "Leave “{details.title}”?",
    detail: detail,
    accept: "Leave",
    is_destructive: true,
  ) {
    await Server.conversations.leave(details.id)
  }
}

action block_host(details: Details) {
  skip if running

  host = details.host.name
  (question, accept, going) = if details.is_present {
    (
      "Leave and block {host}?",
      "Leave and block",
      "You'll leave “{details.title}”, and never see what's sent while you're away.",
    )
  } else {
    ("Block {host}?", "Block", "You'll stay out of “{details.title}”.")
  }

  detail = "{going} {host} won't be able to add you to any conversation. All those that they host will be hidden from your list, though you'll stay in any others that you're in. You can unblock them in “Your account”."
  if await dialog.confirm(question, detail: detail, accept: accept, is_destructive: true) {
    await Server.blocks.block_host(details.id)
  }
}

// This takes the composer's place for someone who is out of the conversation.
pub view WayBack(details: Details) {
  <div class="way-back">
    if details.may_rejoin {
      <p>"You're the host, so you can come back whenever you like."</p>
      <button class="primary" on.click={await Server.conversations.rejoin(details.id)}>
        "Rejoin"
      </button>
    } else if details.has_blocked_host {
      <p>
        "You've blocked {details.host.name}, who can't add you back until you unblock them in "
        <a href="/account">"Your account"</a>"."
      </p>
    } else {
      <p>"You can write again if {details.host.name} adds you back."</p>
    }
  </div>
}
