// The keyboard. F and J are the two keys that a finger can find by their own bumps.
import browser
import widgets/shortcuts { Command }
import ../rules/game { Direction }
import ./moves { Move }
import ./other_keyboards
import ./session
import ./visit

pub type Order =
  | move(Move)
  | touch(step: Int)
  | slide(Direction)
  | try_together
  | take_back
  | hush
  | help

pub const commands: List<Command<Order>> = [
  Command { id: :move(:hear_open), label: "Hear the open edge", keys: "f" },
  Command { id: :move(:hear_held), label: "Hear the piece in your hand", keys: "j" },
  Command { id: :move(:hear_both), label: "Hear both, one after the other", keys: "b" },
  Command { id: :move(:hear_wanted), label: "Hear the wanted edge", keys: "a" },
  Command { id: :slide(:forward), label: "Feel the next step of that edge", keys: "." },
  Command { id: :slide(:back), label: "Feel the previous step", keys: "," },
  Command { id: :try_together, label: "Try the two together", keys: "t" },
  Command { id: :move(:turn(:forward)), label: "Turn to the next edge", keys: "up" },
  Command { id: :move(:turn(:back)), label: "Turn to the previous edge", keys: "down" },
  Command { id: :move(:next_piece(:forward)), label: "Pick up the next piece", keys: "right" },
  Command { id: :move(:next_piece(:back)), label: "Pick up the previous piece", keys: "left" },
  Command { id: :move(:next_candidate(:forward)), label: "Go to the next candidate", keys: "s" },
  Command {
    id: :move(:next_candidate(:back)),
    label: "Go to the previous candidate",
    keys: "shift+s",
  },
  Command { id: :move(:rule_out), label: "Rule this edge out, and go on", keys: "x" },
  Command { id: :move(:clear_marks), label: "Clear this place's marks", keys: "shift+x" },
  Command { id: :take_back, label: "Take back your last move", keys: "u" },
  Command { id: :move(:keep_or_put_back), label: "Keep it nearby, or put it back", keys: "k" },
  Command { id: :move(:next_nearby), label: "Pick up the next nearby piece", keys: "n" },
  Command { id: :move(:next_open_edge(:forward)), label: "Go to the next open edge", keys: "e" },
  Command {
    id: :move(:next_open_edge(:back)),
    label: "Go to the previous open edge",
    keys: "shift+e",
  },
  Command { id: :move(:hint), label: "Take a hint", keys: "h" },
  Command {
    id: :move(:switch_lamp),
    label: "Light the lamp, to see and read the shapes",
    keys: "l",
  },
  Command { id: :move(:ask_where), label: "Say where I am", keys: "w" },
  Command { id: :move(:ask_board), label: "Describe the board", keys: "d" },
  Command { id: :move(:hear_tune), label: "Play the music so far", keys: "m" },
  Command { id: :hush, label: "Stop the sound", keys: "escape" },
  Command { id: :help, label: "Show this help", keys: "?" },
]

live is_at_bench = visit.screen == :workshop and not session.game.is_complete()

// A key that has nothing to do is left to the browser, and doesn't cut off the finished tune. U
// always has something to say.
live available = commands.filter(command => match command.id {
  :hush | :help => true
  :move(:hear_tune | :ask_where | :ask_board) | :take_back => visit.screen == :workshop
  else => @is_at_bench
})

var listener = shortcuts.Listener()

pub fn press(pressed: KeyEvent) {
  key = other_keyboards.as_understood(pressed)
  if key.key != pressed.key and has_alt_graph(pressed) { return }
  step = if @is_at_bench { step_under(key) } else { none }
  order = step else @listener.press(key, @available) else return

  // Firefox would start a search at the French apostrophe, which is in 4's place.
  key.prevent_default()

  // A key that's held down would cut off its own sound.
  if not key.repeat { obey(order) }
}

// AltGr is the right Alt of many keyboards, but a browser needn't report it as Alt.
fn has_alt_graph(key: KeyEvent) -> Bool {
  browser.event_of(key.handle)?.as<KeyboardEvent>()?.get_modifier_state("AltGraph") else false
}

// The row of number keys stands for the edge, so a finger can run along it.
fn step_under(key: KeyEvent) -> Order? {
  if key.ctrl or key.alt or key.meta { return none }
  number = try key.key.to_int()
  if number == 0 { none } else { :touch(number - 1) }
}

pub fn obey(order: Order) {
  match order {
    :move(move) => session.make(move)
    :touch(step) => session.touch_step(step)
    :slide(direction) => session.slide_finger(direction)
    :try_together => session.try_together()
    :take_back => session.take_back()
    :hush => session.hush()
    :help => visit.open(:help)
  }
}

pub fn key_for(order: Order) -> shortcuts.Keys {
  command = commands.first_where(command => command.id == order) else panic("that has no key")
  command.keys
}
