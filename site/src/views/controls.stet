import widgets/shortcuts { KeyCaps }
import ../play/keys { Order }

// A button that does just what a key does, and shows that key.
pub view KeyButton(order: Order, children: view(), ...button) {
  <button type="button" on.click={keys.obey(order)} ...>
    children()
    <span class="key" aria-hidden="true"><KeyCaps keys={keys.key_for(order)}/></span>
  </button>
}

// A radio button that's drawn as one of a row of buttons.
pub view Choice(group: Literal, is_chosen: Bool, children: view(), on.choose) {
  <label class="choice">
    <input type="radio" name={group} checked={is_chosen} on.change={on.choose()}/>
    <span>children()</span>
  </label>
}
