// This runs before the page does. It takes over the page's frames and gives it a speaker that
// records, so nothing here depends on how fast the machine is.
const rate = 44100;
let nowMs = 0;
let frameWaiters = [];
let recorder;

window.requestAnimationFrame = (waiter) => frameWaiters.push(waiter);

// There's nothing to see, and drawing would take most of the time.
document.documentElement.style.display = "none";
HTMLCanvasElement.prototype.getContext = () => null;

window.AudioContext = class extends OfflineAudioContext {
  constructor() {
    super(2, 13 * rate, rate);
    recorder = this;
  }
  get currentTime() { return nowMs / 1000; }
  get state() { return "running"; }
  async resume() {}
};

// When each sound starts. A real speaker plays at once if it's asked for a time that has passed.
const [squeaks, chimes] = [[], []];
const start = AudioBufferSourceNode.prototype.start;
AudioBufferSourceNode.prototype.start = function (time) {
  (this.buffer.duration < 0.1 ? squeaks : chimes).push(Math.max(1000 * time, nowMs));
  start.call(this, time);
};

const settle = () => new Promise((resolve) => setTimeout(resolve));

async function runFrames(ms, frameMs) {
  for (const end = nowMs + ms; nowMs < end; await settle()) {
    nowMs += frameMs;
    for (const waiter of frameWaiters.splice(0)) waiter(nowMs);
  }
}

async function control(name) {
  for (let tries = 0; tries < 10000; tries++, await settle()) {
    const controls = [...document.querySelectorAll("button, label, input, select, [role=menuitem]")];
    const found = controls.find((it) => (it.ariaLabel ?? it.textContent) === name);
    if (found) return found;
  }
  throw new Error(`nothing is called ${name}`);
}

async function click(...names) {
  for (const name of names) {
    (await control(name)).click();
    await settle();
  }
}

async function slide(name, value) {
  const slider = await control(name);
  slider.value = value;
  for (const type of ["input", "change"]) slider.dispatchEvent(new Event(type, { bubbles: true }));
}

function expect(isRight, complaint) {
  if (!isRight) throw new Error(complaint);
}

const peakOf = (wave) => wave.reduce((peak, sample) => Math.max(peak, Math.abs(sample)), 0);

// Each difference damps low pitches more than high ones. After sixteen, a chime has all but gone,
// while a sudden step has only shrunk to a tenth.
function clicksIn(wave) {
  for (let pass = 0; pass < 16; pass++) wave = wave.slice(1).map((sample, i) => (sample - wave[i]) / 2);
  return wave;
}

// How strongly one pitch sounds in a fifth of a second.
function strengthAt(wave, ms, hertz) {
  let [x, y] = [0, 0];
  for (const [i, sample] of wave.slice((ms * rate) / 1000, ((ms + 200) * rate) / 1000).entries()) {
    x += sample * Math.cos((2 * Math.PI * hertz * i) / rate);
    y += sample * Math.sin((2 * Math.PI * hertz * i) / rate);
  }
  return Math.hypot(x, y);
}

// The first two frames only start the voyage's clock and spill its first duck.
async function expectSteadyBeat(firstFrameMs, frameMs) {
  await click("Spill the ducks");
  await runFrames(2 * firstFrameMs, firstFrameMs);
  await runFrames(3500, frameMs);
  const gaps = squeaks.slice(1).map((ms, i) => Math.round(ms - squeaks[i]));
  const isSteady = [600, 600, 400, 400, 200, 600].every((gap, i) => Math.abs(gaps[i] - gap) <= 10);
  expect(isSteady, `the squeaks are ${gaps} ms apart`);
}

const pressT = () => new KeyboardEvent("keydown", { key: "t", code: "KeyT", bubbles: true });

// A page that's busy, as it is while the speaker wakes, hears taps some time after they were made.
async function expectTapsIn(pattern, makeTap) {
  const button = await control("Tap");
  for (const { index } of pattern.matchAll(/x/g)) {
    // A box lasts 200 ms, so each of these is still nearest to its own beat.
    const value = 1000 + 200 * index + [0, 95, -95][index % 3];
    button.dispatchEvent(Object.defineProperty(makeTap(), "timeStamp", { value }));
    await settle();
  }

  await runFrames(16, 16);
  const boxes = [...document.querySelectorAll(".box")];
  const filled = boxes.map((box) => (box.ariaPressed === "true" ? "x" : ".")).join("");
  expect(filled === pattern, `${pattern} was tapped, but the row is ${filled}`);
}

// Opens the sea that was just saved as a link, with four copies of its container on the one spot.
async function stackContainers() {
  const key = Object.keys(localStorage).find((it) => it.startsWith("chart"));
  const { chart } = JSON.parse(localStorage[key]);
  chart.containers = ["yellow", "pink", "green", "white"]
    .map((color) => ({ ...chart.containers[0], color }));
  location.hash = "sea=" + btoa(JSON.stringify(chart)).replaceAll("+", "-").replaceAll("/", "_").replaceAll("=", "");
  await control("Choose White");
}

// Sea Harp on Repeat, at full volume and with every box full.
async function fillSeaHarp() {
  await click("Seas", "Sea Harp", "Repeat");
  await slide("Volume", 100);
  await slide("Tempo", 200);
  for (const box of document.querySelectorAll(".box[aria-pressed=false]")) box.click();
}

const checks = {
  // A lone duck goes once round North Pacific, and on to its first chime again.
  async notes() {
    await click(...[4, 7, 9, 11, 12, 15].map((box) => `Box ${box}`), "Spill the ducks");
    await runFrames(10000, 100);
    const wave = (await recorder.startRendering()).getChannelData(0);
    const pitches = { C4: 261.63, D4: 293.66, E4: 329.63, G4: 392, A4: 440, C5: 523.25, D5: 587.33, E5: 659.26 };
    const loudestAt = (ms) =>
      Object.keys(pitches).sort((a, b) => strengthAt(wave, ms, pitches[b]) - strengthAt(wave, ms, pitches[a]))[0];
    const tune = chimes.map(loudestAt).join(" ");
    expect(tune === "C5 G4 E5 C4 A4 C5", `the tune is ${tune}`);
  },

  // A lone duck rings North Pacific's C5 bell low, and on its next lap high.
  async octaves() {
    await click(...[4, 7, 9, 11, 12, 15].map((box) => `Box ${box}`));
    await slide("Pitch", "low");
    await click("Spill the ducks");
    await runFrames(2000, 100);
    await slide("Pitch", "high");
    await runFrames(8000, 100);
    const wave = (await recorder.startRendering()).getChannelData(0);
    const loudestAt = (ms) => [262, 523, 1047].sort((a, b) => strengthAt(wave, ms, b) - strengthAt(wave, ms, a))[0];
    const heard = [chimes[0], chimes[5]].map(loudestAt).join();
    expect(heard === "262,1047", `the bell rang at ${heard} Hz`);
  },

  slowFrames: () => expectSteadyBeat(170, 170),

  // Waking the speaker holds up the first frame.
  slowStart: () => expectSteadyBeat(120, 16),

  busyTaps: () => expectTapsIn("x.x.............", pressT),
  busyKeys: () => expectTapsIn("x.x.x.x.x.x.x.x.", pressT),
  busyClicks: () => expectTapsIn("xx.x.x.x.x.x.x.x", () => new PointerEvent("click", { bubbles: true })),

  // The browser's real storage is filled, until not even a tenth of a sea would fit.
  async fullStorage() {
    const savedSeas = () => Object.keys(localStorage).filter((key) => key.startsWith("chart"))
      .map((key) => JSON.parse(localStorage[key]).name).join();
    const warning = () => document.querySelector(".masthead .alert");
    await click("Seas", "Sea Harp", "Box 2");
    for (let size = 2 ** 23; size >= 32; size /= 2) {
      try { localStorage[size] = "x".repeat(size); } catch {}
    }
    await click("Seas", "Open Water", "Box 2");
    expect(warning() && savedSeas() === "My Sea Harp", `a full browser has ${savedSeas()}, or no warning`);
    await click("Seas", "Delete My Sea Harp", "Delete");
    expect(!warning() && savedSeas() === "My Open Water", `making room left ${savedSeas()}, or the warning`);
  },

  // Four ducks that ring each chime in the same instant are the loudest that containers can be.
  async unison() {
    await fillSeaHarp();
    await stackContainers();
    await click("Spill the ducks");
    await runFrames(6000, 50);
    const peak = peakOf((await recorder.startRendering()).getChannelData(0));
    expect(peak > 0.3 && peak < 1, `the mix peaks at ${peak}`);
  },

  // This goes on until all 84 ducks are afloat.
  async mix() {
    await fillSeaHarp();
    await click("Spill the ducks");
    await runFrames(13000, 50);
    const wave = (await recorder.startRendering()).getChannelData(0);
    expect(peakOf(wave) > 0.3 && peakOf(wave) < 1, `the mix peaks at ${peakOf(wave)}`);

    // Nothing is cut short in the first two seconds.
    const clicks = clicksIn(wave);
    const [uncut, cut] = [peakOf(clicks.slice(0, 2 * rate)), peakOf(clicks.slice(2 * rate))];
    expect(cut < 3 * uncut, `the mix clicks at ${cut}, against ${uncut} before any sound is cut short`);
  },
};

const report = (line) => fetch("/", { method: "POST", body: line });

// Runs one check, and then loads a fresh page for the next.
async function run(index) {
  const name = Object.keys(checks)[index];
  if (!name) return report("done");
  await report(`${name}: ${await checks[name]().then(() => "ok", String)}`);
  localStorage.clear();
  location.search = index + 1;
}

run(Number(location.search.slice(1)));
