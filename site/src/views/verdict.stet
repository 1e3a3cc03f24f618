// Begins a screen or a dialog whose opening cut a try short. The message's line is out of reach
// there, so this takes the focus, and a screen reader reads it first.
pub view Verdict(words: Str) {
  if not words.is_empty() { <p class="verdict" tabindex="-1" autofocus>{words}</p> }
}
