// Loaded ahead of the built page by sound.py. It gives the page an audio context that records,
// presses the page's own buttons and keys, and posts back what came out.
const rate = 22050;
let now = 0;
let recorder;

window.AudioContext = class extends OfflineAudioContext {
  constructor() {
    super(1, 24 * rate, rate);
    recorder = this;
  }
  get currentTime() { return now; }
  get state() { return "running"; }
};

localStorage.setItem("preferences", JSON.stringify({ volume: 100 }));

const pause = (ms) => new Promise((resolve) => setTimeout(resolve, ms));

async function find(selector) {
  while (!document.querySelector(selector)) await pause(20);
  return document.querySelector(selector);
}

async function press(key) {
  document.querySelector(".page").dispatchEvent(new KeyboardEvent("keydown", { key, bubbles: true }));
  await pause(20);
}

async function record() {
  for (const example of ["Bumps rise", "A wrong edge", "The right edge"]) {
    (await find(`[aria-label^="Hear it: ${example}"]`)).click();
    await pause(100);
    now += 2;
  }

  (await find("form .primary")).click();
  await find("#bench");
  while (!document.querySelector(".finale")) {
    for (const key of ["h", "ArrowUp", "t", "Escape"]) await press(key);
  }

  now = 10;
  await press("m");
  for (; now < 22; now += 1) await pause(400);
  const samples = (await recorder.startRendering()).getChannelData(0);
  await fetch("/recording", { method: "POST", body: samples });
}

addEventListener("load", record);
