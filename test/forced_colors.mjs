#!/usr/bin/env node
// Looks at the built page in a high-contrast theme. This is a script because a page test can
// neither force colors nor read a picture.
import assert from "node:assert/strict";
import { test } from "node:test";
import { startBrowser } from "./chromium.mjs";
import { takePicture } from "./picture.mjs";

// The least contrast that WCAG asks of a control.
const enough = 3;

const browser = await startBrowser({ timeLimitMinutes: 4 });

async function open(save, width) {
  const tab = await browser.openTab(save);
  const screen = { width, height: 2000, deviceScaleFactor: 1, mobile: false };
  await tab.send("Emulation.setDeviceMetricsOverride", screen);
  return tab;
}

async function forceColors(tab, scheme) {
  await tab.send("Emulation.setEmulatedMedia", {
    features: [
      { name: "forced-colors", value: "active" },
      { name: "prefers-color-scheme", value: scheme },
      { name: "prefers-reduced-motion", value: "reduce" },
    ],
  });
  await tab.run(finishTransitions);
}

// Runs in the page.
function finishTransitions() {
  for (const it of document.getAnimations()) if (it instanceof CSSTransition) it.finish();
}

// Runs in the page. Returns where the parts of each row of the errands are.
function measureRows() {
  return [...document.querySelectorAll(".timetable ul > li")].map((row) => {
    const box = (selector) => row.querySelector(selector)?.getBoundingClientRect().toJSON();
    const slider = row.querySelector("input");
    return {
      name: row.querySelector("strong").textContent,
      minutes: Number(getComputedStyle(row).getPropertyValue("--minutes")),
      walk: slider && { departure: Number(slider.value), latest: Number(slider.max) },
      ...{ who: box(".who"), words: [box(".who strong"), box(".who small")], pin: box(".pin") },
      ...{ track: box(".track"), hand: box(".now"), suggested: box(".suggested-bar") },
    };
  });
}

// A point early in a minute, clear of its lines, the clock's hand and a bar's grip.
function spot({ track, minutes }, minute) {
  return { x: track.x + (track.width * (minute + 0.25)) / minutes, y: track.y + track.height / 2 - 7 };
}

function checkRows(picture, rows, { chosen, pinned, suggested }) {
  const shows = (what, ...boxes) => assert.ok(picture.contrast(...boxes) >= enough, what);
  const page = { x: 1, y: rows[0].track.y };
  const standsOut = (box) => picture.contrast(page, box) >= enough;
  for (const row of rows) {
    const { name, track, hand, walk } = row;
    for (const words of row.words) shows(`${name}'s name and habit`, words);
    shows(`${name}'s track`, { x: track.right - 10, y: track.bottom - 2, height: 4 });
    shows(`the hand on ${name}'s track`, { x: hand.x - 2, y: spot(row, 0).y, width: 6 });
    if (!walk) continue;

    const length = row.minutes - walk.latest;
    for (const minute of [walk.departure + 1, walk.departure + length - 1]) {
      shows(`${name}'s bar`, page, spot(row, minute));
    }
    assert.ok(!standsOut(spot(row, row.minutes - 1)), `the end of ${name}'s track is empty`);
    assert.equal(standsOut({ x: row.who.right - 4, y: row.who.y + 4 }), name === chosen, name);
    assert.equal(standsOut({ x: row.pin.x + 4, y: row.pin.y + 5 }), name === pinned, name);
    assert.equal(row.suggested !== undefined, name === suggested);
  }

  // A suggestion's edge is dashed, so it has both ink and gaps.
  const { x, y, width } = rows.find((row) => row.name === suggested).suggested;
  shows("the suggested bar's dashes", { x: x + 8, y: y + 1, width: width - 16 });
}

const fifthMorning = {
  last_opened: "doodle",
  plans: { doodle: { wanda: { departure: 3, stops: [{ x: 7, y: 2 }] } } },
  pins: { doodle: ["flora"] },
};

for (const scheme of ["light", "dark"]) {
  test(`the errands show in a ${scheme} high-contrast theme`, async () => {
    for (const width of [1280, 360]) {
      const tab = await open(fifthMorning, width);
      await forceColors(tab, scheme);
      for (const label of ["Nudge", "Show me"]) await tab.press(label);
      const said = await tab.run(() => document.querySelector("#instruction").textContent);
      assert.equal(said, "Have Bruno leave at 7:01.");
      const expected = { chosen: "Bruno", pinned: "Flora", suggested: "Bruno" };
      checkRows(await takePicture(tab), await tab.run(measureRows), expected);
    }
  });
}

// Runs in the page, in its ordinary look. Notes each piece of text, and each shape that has no
// words and is drawn by its background. Forced colors leave the drawings in SVG as they are, and a
// disabled button is meant to be faint.
function noteWhatShows() {
  window.shown = [];
  for (const element of document.querySelectorAll("main *:not(svg, svg *, .sr-only, button:disabled)")) {
    if (!element.checkVisibility()) continue;
    const { backgroundColor, backgroundImage } = getComputedStyle(element);
    const isPainted = backgroundColor !== "rgba(0, 0, 0, 0)" || backgroundImage !== "none";
    if (isPainted && element.textContent === "") shown.push([element.className, element, 2]);
    for (const node of element.childNodes) {
      if (!(node instanceof Text) || node.data.trim() === "") continue;
      const range = new Range();
      range.selectNode(node);
      shown.push([node.data, range, 0]);
    }
  }
}

// Runs in the page. A shape's box takes in a little of what's around it.
function measureWhatShowed() {
  return shown.map(([name, thing, margin]) => {
    const { x, y, width, height } = thing.getBoundingClientRect();
    return { name, x: x - margin, y, width: width + 2 * margin, height };
  });
}

const won = { plans: { lamb: { pip: { departure: 3 } } } };
const scenes = [
  [won, ["Hint", "Nudge", "Play the morning", "Skip to the end"]],
  [fifthMorning, ["Nudge", "Show me", "Play the morning", "Skip to the end"]],
  [{ last_opened: "morning", pins: { morning: ["wanda", "bruno"] } }, ["Hint", "Nudge"]],
];

test("all the words and shapes of the ordinary look show in a high-contrast theme", async () => {
  const lost = new Set();
  for (const [save, presses] of scenes) {
    const tab = await open(save, 1280);
    for (const label of presses) await tab.press(label);
    await tab.run(noteWhatShows);
    for (const scheme of ["light", "dark"]) {
      await forceColors(tab, scheme);
      const [picture, boxes] = [await takePicture(tab), await tab.run(measureWhatShowed)];
      assert.ok(boxes.length > 50);
      for (const box of boxes) if (!(picture.contrast(box) >= enough)) lost.add(box.name);
    }
  }
  assert.deepEqual([...lost], []);
});
