// Loaded ahead of the built page by phone.py.

// Scrolls as far as it can toward putting a target at the top of the screen (0), or the bottom (1).
async function scrollToShow(target, share) {
  const box = named(target).getBoundingClientRect();
  scrollBy(0, Math.round(box.top - 1 - share * (innerHeight - box.height - 2)));
  await settle();
}

const isUncovered = (target) => shows(named(target), named(target).getBoundingClientRect());

// Whether each line of the message can be seen.
function linesInSight() {
  const words = named("#message span");
  return linesOf(words).map((line) => shows(words, line));
}

const controls = () => [...document.querySelectorAll("main button, nav button, .strip, .ribbon")];

// The buttons that answer with a screen or a dialog are left out.
function pickControl(share) {
  const opens = /^(New puzzle|Sound and speech|Help|Choose another)/;
  const choices = controls().filter((control) => !opens.test(control.textContent));
  const control = choices[Math.floor(share * choices.length)];
  named("[data-picked]")?.removeAttribute("data-picked");
  control.setAttribute("data-picked", "");
  return control.ariaLabel ?? (control.matches("button") ? control.textContent : control.getAttribute("class"));
}

// Whether the message is over any part of a target.
function isUnderMessage(target) {
  const [box, message] = [target, "#message"].map((name) => named(name).getBoundingClientRect());
  return box.left < message.right && message.left < box.right && box.top < message.bottom && message.top < box.bottom;
}

// Each message is a new element, even if its words are the same as the last one's.
function hasNewMessage() {
  const words = named("#message span");
  return !words.wasSeen && (words.wasSeen = true);
}

// Scrolls the message to its end, and back.
function showsTheLastLine() {
  named("#message").scrollTop = 1e6;
  const isShown = linesInSight().at(-1);
  named("#message").scrollTop = 0;
  return isShown;
}

// Waits for a try's verdict, and for the edges to slide apart again.
async function endOfTry() {
  while (named(".pressed") || named(".lower")?.getAnimations().length) await settle();
}
