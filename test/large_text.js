// Loaded ahead of the built page by large_text.py.

// How far the page, a dialog or the message scrolls sideways.
function sidewaysScroll() {
  const scrollers = [...document.querySelectorAll("html, dialog, #message")];
  return Math.max(...scrollers.map((scroller) => scroller.scrollWidth - scroller.clientWidth));
}
