// Loaded ahead of the built page by other_keyboards.py. It notes what the page does about each key.
let pitches = [];
let lastKey;
let now = 0;

// This clock leaps whenever it's read, so the page hands over a whole score at once.
window.AudioContext = class extends OfflineAudioContext {
  constructor() { super(1, 1, 22050); }
  get currentTime() { return (now += 100); }
  get state() { return "running"; }
};

window.OscillatorNode = class extends OscillatorNode {
  start() { pitches.push(Math.round(69 + 12 * Math.log2(this.frequency.value / 440))); }
  stop() {}
};

addEventListener("keydown", (event) => (lastKey = event), { capture: true });

// `pitches` has the MIDI note of each oscillator since the last look, overtones included.
function look() {
  return {
    pitches: pitches.splice(0),
    message: document.querySelector("#message")?.textContent ?? null,
    has_help: document.querySelector("dialog.help") !== null,
    is_taken: lastKey?.defaultPrevented ?? false,
    game: localStorage.getItem("game"),
  };
}
