// Loaded ahead of the built page by chromium.py.
const pause = () => new Promise((resolve) => setTimeout(resolve));

async function find(selector) {
  while (!document.querySelector(selector)) await pause();
  return document.querySelector(selector);
}
