// Begins a screen or a dialog whose opening cut a try short. The message's line is out of reach
// there, so this takes the focus, and a screen reader reads it first.
pub view Verdict(words: Text?) {
  if words is some(verdict) { <p class="verdict" tabindex="-1" autofocus>{verdict}</p> }
}
