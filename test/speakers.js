// speakers.py runs this in the page, after chromium.py's FRAMES and before the page's own code. It
// ties the audio clock to those frames, so that a game sounds the same on any machine.
const msPerFrame = 20;
const samplesPerSecond = 22050;
let context;

const seconds = () => 1 + now / 1000;

// These are wireless headphones.
window.AudioContext = class extends OfflineAudioContext {
  constructor() {
    super(1, 18 * samplesPerSecond, samplesPerSecond);
    context = this;
  }
  get currentTime() { return seconds(); }
  get outputLatency() { return 0.2; }
  get state() { return "running"; }
  async resume() {}
};

// The first ceremony lasts for 128 ticks, and the ribbons move by a percentage of that.
const position = () => -1.28 * parseFloat(document.querySelector(".roll").style.translate);

// A move is the label of a button to click, or else a key to press.
function make(move) {
  const button = document.querySelector(`[aria-label="${move}"]`);
  if (button) return button.click();
  document.querySelector("main").dispatchEvent(new KeyboardEvent("keydown", { key: move }));
}

// Returns the time of tick 0, and the samples in base 64. They go on for fifteen ticks after the
// last move.
async function record(moves) {
  document.querySelector("#baton").click();
  await playUntil(() => position() >= -1 && seconds() >= 2, msPerFrame);
  const origin = seconds() - position() * 15 / 84;

  for (const [tick, move] of moves) {
    await playUntil(() => position() >= tick, msPerFrame);
    make(move);
  }
  const end = seconds() + 15 * 15 / 84;
  await playUntil(() => seconds() >= end, msPerFrame);

  const bytes = new Uint8Array((await context.startRendering()).getChannelData(0).buffer);
  return [origin, btoa(Array.from(bytes, byte => String.fromCharCode(byte)).join(""))];
}
