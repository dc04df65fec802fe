// A field that takes people whom the user knows by name, and anyone else by email address.
import avatar { Avatar }
import text_search
import widgets/combobox { MultiSelect, Option }
import ../../src/contacts { Contact }

// Its form reads the choice as `emails`. Those whose ids are in `except` aren't offered.
pub view PeoplePicker(label: Str, edit chosen: List<Option>, except: [Text] = []) {
  var typed = ""
  live known = Server.contacts.mine()
  live options = @known.map(all => matches(all.filter(it => not except.has(it.id)), @typed.trim()))

  <div class="picker">
    <label for="people">{label}</label>
    <MultiSelect
      id="people"
      name="emails"
      allows_custom={true}
      no_options=""
      placeholder="Name or email address"
      options={@options}
      chosen={@chosen}
      on.search={@typed = value}
      on.change={@chosen = value}
    >
      view row(option) { <PersonLabel name={option.label} detail={option.value}/> }

      // Anyone can take a friend's name, so a chip always has the address.
      view chip(option) {
        {
          if option.label == option.value {
            option.value
          } else {
            "{option.label} ({option.value})"
          }
        }
      }
    </MultiSelect>
  </div>
}

fn matches(known: [Contact], typed: Str) -> List<Option> {
  // Enter picks the first match, so whoever types an address is never offered anyone else's.
  claim if typed.has('@') {
    every option in result { option.value == typed.lower_ascii() }
  }

  // A chip shows its label, and entering a label picks it. So no label is just a name.
  claim every option in result { option.label.ends_with("({option.value})") }

  address = typed.lower_ascii()
  found = if typed.has('@') {
    known.filter(it => it.email == address)
  } else {
    known.filter(it => it.email.starts_with(address) or text_search.contains(it.name, typed))
  }

  found.map(it => Option { value: it.email, label: it.name })
}

pub view PersonLabel(name: Str, detail: Str, plain_name: Str? = none) {
  <span class="person">
    <Avatar name={plain_name else name} aria-hidden="true"/>
    <span class="person-text">
      <span class="person-name">{name}</span>
      if not detail.is_empty() { <small class="muted">{detail}</small> }
    </span>
  </span>
}
