// Loaded ahead of the built page by messages.py.

// Scrolls as far as it can toward putting a target at the top of the screen (0), or the bottom (1).
async function scrollToShow(target, share) {
  const box = named(target).getBoundingClientRect();
  scrollBy(0, Math.round(box.top - 1 - share * (innerHeight - box.height - 2)));
  await settle();
}

const isUncovered = (target) => shows(named(target), named(target).getBoundingClientRect());

// Whether each line of the message can be seen.
function linesInSight() {
  const words = named("#message span");
  return linesOf(words).map((line) => shows(words, line));
}
