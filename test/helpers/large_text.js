// Loaded ahead of the built page by large_text.py.

// How far the page, a dialog or the message scrolls sideways.
function sidewaysScroll() {
  const scrollers = [...document.querySelectorAll("html, dialog, #message")];
  return Math.max(...scrollers.map((scroller) => scroller.scrollWidth - scroller.clientWidth));
}

// The elements in front that have text to see. The dial's numbers are turned, and are only a picture.
function texts() {
  const all = [...(named("dialog") ?? document.body).querySelectorAll("*")];
  return all.filter((element) => !element.closest(".sr-only, .dial") && linesOf(element).length > 0);
}

const fontSizes = () => texts().map((element) => parseFloat(getComputedStyle(element).fontSize));

// Each text that sticks out of the screen or of what it's written on, or runs into another.
function spoiledTexts() {
  const lines = texts().flatMap((element) => linesOf(element).map((line) => ({ element, line })));
  const screen = { left: 0, right: document.documentElement.clientWidth };
  const spoiled = [];
  for (const [index, { element, line }] of lines.entries()) {
    const ground = element.closest("button, label, .stud, .slab, .search, .panel, .finale, .message, dialog");
    const boxes = [screen, ground?.getBoundingClientRect() ?? screen];
    if (boxes.some((box) => line.left < box.left - 1 || line.right > box.right + 1)) {
      spoiled.push(`"${element.textContent}" sticks out`);
    }

    // A line's box is taller than its letters. A pinned message is meant to be in front.
    for (const other of lines.slice(0, index)) {
      const across = Math.min(line.right, other.line.right) - Math.max(line.left, other.line.left);
      const down = Math.min(line.bottom, other.line.bottom) - Math.max(line.top, other.line.top);
      const isPinned = [element, other.element].some((either) => either.closest("[data-pinned]"));
      if (across > 1 && down > line.height / 3 && !isPinned) {
        spoiled.push(`"${element.textContent}" runs into "${other.element.textContent}"`);
      }
    }
  }
  return spoiled;
}

// Whether the first line of the dialog, or else of the first screen, can be seen.
function showsItsBeginning() {
  const first = texts().find((element) => element.closest("dialog, main"));
  return shows(first, linesOf(first)[0]);
}
