#!/usr/bin/env node
// Presses the built page's buttons, and measures the samples that it sends to the loudspeaker.
// This is a script because a page test can't reach Web Audio's output.
import assert from "node:assert/strict";
import { readFileSync } from "node:fs";
import { test } from "node:test";
import { startBrowser } from "./chromium.mjs";
import { between, loudness, peak, pitch, sampleRate } from "./ear.mjs";

const beat = 0.17;
const audible = 0.02;
const silent = 0.001;

// How far a pitch may be off, in cents. The widest vibrato swings a whistle by 28.
const tolerance = { piano: 5, whistle: 30 };

const firstTune = ".request button.person-bruno";
const request = ".request button.person-viola";
const play = ".clock-bar .primary";
const stopOrEncore = ".ovation button";
const open = (morning) => `[role=tab]:nth-of-type(${morning})`;
const skipThrough = (morning) => [open(morning), play, "[aria-label='Skip to the end']"];
const winQuietly = (morning) => [0, ...skipThrough(morning), stopOrEncore];

const winningSave = JSON.parse(readFileSync("site/src/golden/winning_save.json", "utf8"));
const browser = await startBrowser({ timeLimitMinutes: 5 });

// Runs in the page, and gives it a context that renders to memory. Its clock stands still during
// each press, so a busy machine records the same samples as an idle one.
function installRecorder(seconds, rate) {
  const context = new OfflineAudioContext(2, seconds * rate, rate);
  const carryOn = context.resume.bind(context);
  context.resume = async () => {};
  window.AudioContext = function () {
    return context;
  };

  async function press(selector) {
    for (let frames = 0; frames < 300; frames++) {
      await new Promise(requestAnimationFrame);
      const target = document.querySelector(`${selector}:not(:disabled)`);
      if (target) return target.dispatchEvent(new MouseEvent("click", { bubbles: true }));
    }
    throw new Error(`There's no ${selector} to press`);
  }

  window.record = async (presses) => {
    const pauses = presses.map(([time]) => context.suspend(time));
    const rendering = context.startRendering();
    for (const [i, [, ...selectors]] of presses.entries()) {
      await pauses[i];
      for (const selector of selectors) await press(selector);
      await carryOn();
    }
    const sound = await rendering;
    return [0, 1].map((side) => new Uint8Array(sound.getChannelData(side).buffer).toBase64());
  };
}

// Each press is a time, followed by the selectors of what to click then. `shown` has the notes
// that the family tree ends up showing, by each person's name.
async function record(seconds, ...presses) {
  const tab = await browser.openTab(winningSave, installRecorder, seconds, sampleRate);
  const [left, right] = (await tab.run((it) => window.record(it), presses)).map(
    (text) => new Float32Array(new Uint8Array(Buffer.from(text, "base64")).buffer),
  );
  const shown = await tab.run(() =>
    [...document.querySelectorAll(".tree button")].map((card) => [
      card.querySelector("strong").textContent.toLowerCase(),
      card.querySelector(".tune").ariaLabel,
    ]),
  );
  await tab.send("Page.close");
  assert.ok(Math.max(peak(left), peak(right)) < 1, "the sound clips");
  const mono = left.map((it, i) => (it + right[i]) / 2);
  return { left, right, mono, shown: Object.fromEntries(shown) };
}

// Reads notes as the page spells them, such as "low B 1, C 2". Its C is an octave above middle C.
function readNotes(spelling) {
  let beats = 0;
  return spelling.split(", ").map((name) => {
    const [, octave, letter, length] = name.match(/^(low |high |)([A-G]) (\d+)$/);
    const semitones = { "low ": 0, "": 12, "high ": 24 }[octave] + "C D EF G A B".indexOf(letter);
    const start = beats * beat;
    beats += Number(length);
    return { name, cents: 100 * semitones, start, end: beats * beat };
  });
}

function fromFirstSound(samples) {
  const onset = samples.findIndex((it) => Math.abs(it) > silent);
  assert.ok(0 <= onset && onset < 0.1 * sampleRate, "nothing sounds within a tenth of a second");
  return samples.subarray(onset);
}

// Listens to the middle of every beat, so a wrong length fails as well as a wrong pitch.
function expectNotes(samples, notes, mostCents, who) {
  for (const note of notes) {
    for (let time = note.start; time < note.end - beat / 2; time += beat) {
      const heard = between(samples, time + 0.04, time + 0.12);
      const where = `${who}'s ${note.name} at ${time.toFixed(2)} s`;
      assert.ok(loudness(heard) > audible, `${where} can't be heard`);
      const error = pitch(heard) - note.cents;
      assert.ok(Math.abs(error) <= mostCents, `${where} is off by ${error} cents`);
    }
  }
}

test("everyone sounds the notes that the family tree shows, and then stops", async () => {
  for (const [morning, people] of [
    [7, ["zara", "otto"]],
    [8, ["bruno", "lena", "sam", "pip", "flora", "viola"]],
    [5, ["wanda", "coco"]],
  ]) {
    const turn = (i) => 2 + 5 * i;
    const presses = people.map((who, i) => [turn(i), `.tree button.person-${who}`]);
    const { mono, shown } = await record(turn(people.length), winQuietly(morning), ...presses);
    for (const [i, who] of people.entries()) {
      const samples = fromFirstSound(between(mono, turn(i), turn(i + 1)));
      const notes = readNotes(shown[who]);
      expectNotes(samples, notes, who === "viola" ? tolerance.piano : tolerance.whistle, who);
      assert.ok(peak(between(samples, notes.at(-1).end + 0.6, 5)) < silent, `${who} drones on`);
    }
  }
});

test("two whistled notes of the same pitch have a gap between them", async () => {
  // The second morning starts with two Cs, of two beats each.
  const samples = fromFirstSound((await record(1, [0, open(2), firstTune])).mono);
  const justBefore = (beats) => loudness(between(samples, beats * beat - 0.01, beats * beat));
  assert.ok(justBefore(2) < Math.min(justBefore(1), justBefore(3)) / 3);
});

test("a win plays the whole song, with its melody above its chords", async () => {
  const samples = fromFirstSound((await record(7, [0, ...skipThrough(2)])).mono);
  const twinkle = "C 2, C 2, G 2, G 2, A 2, A 2, G 4, F 2, F 2, E 2, E 2, D 2, D 2, C 4";
  expectNotes(samples, readNotes(twinkle), tolerance.piano, "the song");
});

test("every song can be heard, and none clips", async () => {
  for (let morning = 1; morning <= 9; morning++) {
    const { mono } = await record(14, [0, ...skipThrough(morning)]);
    assert.ok(loudness(between(mono, 4, 5)) > audible, `song ${morning} stops after its opening`);
    assert.ok(peak(between(mono, 13, 14)) < silent, `song ${morning} outlasts the recording`);
  }
});

test("muting cuts a tune off", async () => {
  const { mono } = await record(3, [0, firstTune], [0.3, "[aria-label=Mute]"], [1.5, request]);
  assert.ok(loudness(between(mono, 0.1, 0.3)) > audible);
  assert.ok(peak(between(mono, 0.9, 3)) < silent);
});

test("a second tune, or an encore, cuts the first off", async () => {
  for (const second of [request, stopOrEncore]) {
    const both = (await record(4, winQuietly(1), [1, firstTune], [1.3, second])).mono;
    const alone = (await record(4, winQuietly(1), [1.3, second])).mono;
    const difference = both.map((it, i) => it - alone[i]);
    assert.ok(loudness(between(alone, 1.9, 3)) > audible);
    assert.ok(peak(between(difference, 1.9, 4)) < silent);
  }
});

test("a whistle comes from the whistler's side of town", async () => {
  const sides = [];
  for (const morning of [1, 4]) {
    // Pressing Bruno's bubble does nothing, but waits until he has begun.
    const { left, right } = await record(2, [0, open(morning), play, ".bubble"]);
    sides.push(Math.sign(loudness(right) - loudness(left)));
  }
  assert.deepEqual(sides, [-1, 1]);
});

// Runs in the page, and puts a meter in place of a real context's loudspeaker.
function installMeter() {
  Object.defineProperty(AudioContext.prototype, "destination", {
    get() {
      return (window.meter ??= new AnalyserNode(this));
    },
  });
}

async function soundsWhenPressed(selector, threshold) {
  document.querySelector(selector).click();
  await new Promise((resolve) => setTimeout(resolve, 300));
  const samples = new Float32Array(window.meter.fftSize);
  window.meter.getFloatTimeDomainData(samples);
  return window.meter.context.state === "running" && samples.some((it) => it > threshold);
}

test("a real audio context sounds, and wakes after a phone has suspended it", async () => {
  const tab = await browser.openTab(null, installMeter);
  await tab.until(soundsWhenPressed, firstTune, audible);
  await tab.run(() => window.meter.context.suspend());
  await tab.until(soundsWhenPressed, firstTune, audible);
});
