// speakers.py runs this in the page, before the page's own code. It takes over the frames and the
// audio clock, so that a game sounds the same on any machine, and sends back what was played.
const frameTime = 0.02;
const samplesPerSecond = 22050;
let now = 1.0, waiting = [], context;

window.requestAnimationFrame = callback => waiting.push(callback);

// These are wireless headphones.
window.AudioContext = class extends OfflineAudioContext {
  constructor() {
    super(1, 18 * samplesPerSecond, samplesPerSecond);
    context = this;
  }
  get currentTime() { return now; }
  get outputLatency() { return 0.2; }
  get state() { return "running"; }
  async resume() {}
};

const settle = () => new Promise(done => setTimeout(done));

async function frame() {
  now += frameTime;
  for (const callback of waiting.splice(0)) callback(now * 1000);
  await settle();
}

// The first ceremony lasts for 128 ticks, and the ribbons move by a percentage of that.
const position = () => -1.28 * parseFloat(document.querySelector(".roll").style.translate);

// A move is the label of a button to click, or else a key to press.
function make(move) {
  const button = document.querySelector(`[aria-label="${move}"]`);
  if (button) return button.click();
  document.querySelector("main").dispatchEvent(new KeyboardEvent("keydown", { key: move }));
}

// The recording goes on for fifteen ticks after the last move.
async function play(moves) {
  while (!document.querySelector("#baton")) await settle();
  document.querySelector("#baton").click();
  await frame();
  while (position() < -1 || now < 2) await frame();
  const origin = now - position() * 15 / 84;

  for (const [tick, move] of moves) {
    while (position() < tick) await frame();
    make(move);
  }
  const end = now + 15 * 15 / 84;
  while (now < end) await frame();

  const sound = await context.startRendering();
  await fetch(`/sound?${origin}`, { method: "POST", body: sound.getChannelData(0) });
  location.reload();
}

fetch("/moves").then(reply => reply.json()).then(moves => moves && play(moves));
