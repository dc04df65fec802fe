// Who has read a message: a line under it, which opens the whole list.
import icons { Icon }
import widgets/menus
import ../../src/conversations { Details }
import ../../src/names { Participant }
import ../../src/receipts { Receipt }
import ./person_label { PersonLabel }
import ./phrases

pub view ReceiptLine(receipt: Receipt, details: Details) {
  if receipt.read_by.is_empty() and receipt.waiting_for.is_empty() {
    <p class="receipt">"Only you were here"</p>
  } else {
    <menus.Popover
      class={if receipt.is_read_by_all { "plain receipt by-all" } else { "plain receipt" }}
      popup_label="Who has read this"
    >
      view label() {
        if not receipt.read_by.is_empty() {
          <Icon name={if receipt.is_read_by_all { icons.check_check } else { icons.check }}/>
        }
        <span>{phrases.describe_receipt(receipt)}</span>
      }
      <div class="stack">
        <Readers title="Read by" people={receipt.read_by} details={details}/>
        <Readers title="Not read yet by" people={receipt.waiting_for} details={details}/>
        <Readers title="Missed the correction" people={receipt.missed_by} details={details}/>
        <small class="muted">"Only those who were here for it count."</small>
      </div>
    </menus.Popover>
  }
  if not receipt.missed_by.is_empty() {
    <p class="mark missed">"{phrases.a_few_names(receipt.missed_by)} missed the correction"</p>
  }
}

view Readers(title: Str, people: [Participant], details: Details) {
  if people.is_empty() { return }

  <section class="roster">
    <h3>{title}</h3>
    for person in people {
      is_here = details.present.any(it => it.id == person.id)
      <PersonLabel
        name={person.name}
        plain_name={person.plain_name}
        detail={if is_here { "" } else { "No longer in the conversation" }}
      />
    }
  </section>
}
