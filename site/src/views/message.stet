// The line on which every message is shown, and given to a screen reader. play/landmarks.stet finds
// it by its two ids and by `data-pinned`.
import ../play/session
import ../play/sight { Sight }

pub view MessageLine() {
  <div
    id="message-place"
    class="message-place"
    style.min-height={if sight.place_height is some(height) { "{height}px" }}
    on.mount={
      Sight.follow_player()
      Sight.keep_message()
    }
  >
    <p
      id="message"
      class="message"
      role="status"
      data-pinned={sight.pin?.side.name}
      style.--room={if sight.pin is some(pin) { "{pin.room}px" }}
    >
      <span key={session.message.number}>{session.message.words}</span>
    </p>
  </div>
}
