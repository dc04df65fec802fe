// A field that takes people whom the user knows by name, and anyone else by email address.
import calls
import text_search
import widgets/combobox { MultiSelect, Option }
import ../../src/contacts { Contact, Emails }
import ./person_label { PersonLabel }

// What's in a picker: its chips, and whatever has been typed after them.
pub data Choice { chips: List<Option> = [], typed: Text = "" }

// The addresses to send. Anyone can take a friend's name, so a name that wasn't picked is refused.
pub fn Choice.emails(self) -> Emails {
  claim if succeeds { result == @chips.map(it => it.value) }
  claim if succeeds { @typed.is_blank() or @typed.has('@') }
  claim if succeeds {
    every email in result { email.is_blank() or email.has('@') }
  }

  spec are_addresses = @chips.all(it => it.value.has('@') and it.value.size <= 1_000)
  claim if @typed.is_blank() and @chips.size <= 100 and are_addresses { succeeds }

  emails = @chips.map(it => it.value)
  if ([@typed] + emails).first_where(it => is_name(it)) is some(name) {
    fail calls.invalid("Pick “{name.trim()}” from the suggestions, or type their whole address.")
  }

  Emails.of(emails) else fail calls.invalid("Enter the addresses of up to 19 people.")
}

fn is_name(text: Str) -> Bool { not text.is_blank() and not text.has('@') }

// Those whose ids are in `except` aren't offered.
pub view PeoplePicker(label: Str, edit choice: Choice, except: [Text] = []) {
  live known = Server.contacts.mine()
  live names = Map.of(@known else [], it => (it.email, it.name))
  live options =
    @known.map(all => matches(all.filter(it => not except.has(it.id)), @choice.typed.trim()))

  <div class="picker">
    <label for="people">{label}</label>
    <MultiSelect
      id="people"
      allows_custom={not is_name(@choice.typed)}
      no_options=""
      placeholder="Name or email address"
      options={@options}
      chosen={@choice.chips}
      on.search={@choice.typed = value}
      on.change={@choice.chips = value}
    >
      view row(option) {
        <PersonLabel name={@names.get(option.value) else ""} detail={option.value}/>
      }
    </MultiSelect>
  </div>
}

fn matches(known: [Contact], typed: Str) -> List<Option> {
  // Enter picks the first match, so whoever types an address is never offered anyone else's.
  claim if typed.has('@') {
    every option in result { option.value == typed.lower_ascii() }
  }

  // A chip shows its label, and entering a label picks it. So no label is just a name.
  claim every option in result { option.label.ends_with("({option.value})") }

  address = typed.lower_ascii()
  found = if typed.has('@') {
    known.filter(it => it.email == address)
  } else {
    known.filter(it => it.email.starts_with(address) or text_search.contains(it.name, typed))
  }

  found.map(it => Option { value: it.email, label: "{it.name} ({it.email})" })
}
