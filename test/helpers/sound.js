// Loaded ahead of the built page by sound.py. It gives the page an audio context that records, and
// whose clock moves only when it's told to.
const rate = 22050;
const secondsOfTape = 72;
let now = 0;
let recorder;

window.AudioContext = class extends OfflineAudioContext {
  constructor() {
    super(1, secondsOfTape * rate, rate);
    recorder = this;
  }
  get currentTime() { return now; }
  get state() { return "running"; }
};

// What the page's voice has been given to say, since it was last told to stop.
let utterances = [];
speechSynthesis.speak = (utterance) => utterances.push(utterance.text);
speechSynthesis.cancel = () => (utterances = []);

// The whole tape's samples, as 32-bit floats in base 64.
async function recording() {
  const samples = (await recorder.startRendering()).getChannelData(0);
  const reader = new FileReader();
  reader.readAsDataURL(new Blob([samples]));
  await new Promise((resolve) => (reader.onload = resolve));
  return reader.result.split(",")[1];
}
