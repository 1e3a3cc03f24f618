// Loaded ahead of the built page by chromium.py.
const pause = () => new Promise((resolve) => setTimeout(resolve));

async function find(selector) {
  while (!document.querySelector(selector)) await pause();
  return document.querySelector(selector);
}

const frame = () => new Promise(requestAnimationFrame);

async function settle() {
  await frame();
  await frame();
}

// A target is a button's whole label, or else a selector.
function named(target) {
  const isNamed = (button) => (button.ariaLabel ?? button.textContent) === target;
  return [...document.querySelectorAll("button")].find(isNamed) ?? document.querySelector(target);
}
