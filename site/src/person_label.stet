// A person's avatar and name, with a line of detail such as their address.
import avatar { Avatar }

pub view PersonLabel(name: Str, detail: Str, plain_name: Str? = none) {
  <span class="person">
    <Avatar name={plain_name else name} aria-hidden="true"/>
    <span class="person-text">
      <span class="person-name">{name}</span>
      if not detail.is_empty() { <small class="muted">{detail}</small> }
    </span>
  </span>
}
