// Loaded ahead of the built page by sound.py. It gives the page an audio context that records,
// presses the page's own buttons and keys, and posts back what came out.
const rate = 22050;
const query = new URLSearchParams(location.search);
let now = 0;
let recorder;

window.AudioContext = class extends OfflineAudioContext {
  constructor() {
    super(1, Number(query.get("seconds")) * rate, rate);
    recorder = this;
  }
  get currentTime() { return now; }
  get state() { return "running"; }
};

// What the page's voice has been given to say, since it was last told to stop.
let utterances = [];
speechSynthesis.speak = (utterance) => utterances.push(utterance.text);
speechSynthesis.cancel = () => (utterances = []);

localStorage.setItem("preferences", JSON.stringify({ volume: 100, narration: query.get("narration") }));

const pause = (ms) => new Promise((resolve) => setTimeout(resolve, ms));

async function find(selector) {
  while (!document.querySelector(selector)) await pause(20);
  return document.querySelector(selector);
}

async function press(key, code) {
  document.querySelector(".page").dispatchEvent(new KeyboardEvent("keydown", { key, code, bubbles: true }));
  await pause(20);
}

async function start() {
  (await find("form .primary")).click();
  await find("#bench");
}

async function voices() {
  for (const example of ["Bumps rise", "A wrong edge", "The right edge"]) {
    (await find(`[aria-label^="Hear it: ${example}"]`)).click();
    await pause(100);
    now += 2;
  }

  await start();
  while (!document.querySelector(".finale")) {
    for (const key of ["h", "ArrowUp", "t", "Escape"]) await press(key);
  }

  now = 10;
  await press("m");
  for (; now < 22; now += 1) await pause(400);
}

const message = () => document.querySelector("#message").textContent;

// The moments that sound.py measures from, by name.
const cues = {};

// Marks this moment, and then lets time pass. The page looks at the audio clock four times a second.
async function cue(name, seconds) {
  cues[name] = { start: now, end: now + seconds, message: message(), utterances: [...utterances] };
  now += seconds;
  await pause(400);
}

// Makes a try that fits, and lets its sound end before its verdict comes.
async function join() {
  const before = message();
  await press("t");
  now += 3;
  while (message() === before) await pause(20);
  await pause(20);
}

// In Gentle no. 1, Magpie joins by its edge 4, then Oriole by its edge 1, and Cardinal by its edge 3.
async function waits() {
  await start();
  for (const [key, name, seconds] of [
    ["ArrowRight", "edge", 4],
    [".", "step", 1],
    ["ArrowUp", "edge before Escape", 0.25],
    ["Escape", "edge after Escape", 4],
    ["ArrowUp", "edge before a move", 0.25],
    ["w", "edge after a move", 4],
    ["ArrowUp", "edge that's sounding", 1.6],
    ["Escape", "edge that's cut off", 3],
  ]) {
    await press(key);
    await cue(name, seconds);
  }

  await join();
  await cue("phrase", 16);
  await join();
  await cue("phrase before Escape", 1);
  await press("Escape");
  await cue("phrase after Escape", 15);
  for (const key of ["ArrowUp", "ArrowUp"]) await press(key);
  await join();
  await cue("tune", 12);
}

async function slip() {
  await start();
  for (const key of ["s", "s", "Escape"]) await press(key);
  now += 1;
  await press("г", "KeyU");
  await cue("key", 4);
  (await find('[aria-label="Take back"]')).click();
  await pause(20);
  await cue("button", 4);
}

addEventListener("load", async () => {
  await { voices, waits, slip }[query.get("scene")]();
  const samples = (await recorder.startRendering()).getChannelData(0);
  await fetch(`/${encodeURIComponent(JSON.stringify(cues))}`, { method: "POST", body: samples });
});
