import widgets/shortcuts { KeyCaps }
import ../play/keys { Order }

// A button that does just what a key does, and shows that key.
pub view KeyButton(order: Order, children: view(), ...button) {
  <button type="button" on.click={keys.obey(order)} ...>
    children()
    <span class="key" aria-hidden="true"><KeyCaps keys={keys.key_for(order)}/></span>
  </button>
}
