#!/usr/bin/env node
// Times the built page's nudges in morning 9, which has the most walks to try. This is a script
// because a page test's clock stands still while the page works.
import assert from "node:assert/strict";
import { after, test } from "node:test";
import { startBrowser } from "./chromium.mjs";

const limitMs = 3000;
const walkers = 6;

// If anything hangs, this ends the script, and Chromium quits when its pipe closes.
setTimeout(() => process.exit(1), 2 * 60_000).unref();
const browser = await startBrowser(process.env.SITE);
after(browser.stop);

// Runs in the page. Returns the milliseconds until the press has been drawn, and what the nudge says.
async function press(label) {
  const button = [...document.querySelectorAll("button")].find((it) => it.textContent === label);
  const start = performance.now();
  button.click();
  for (let frames = 0; frames < 2; frames++) await new Promise(requestAnimationFrame);
  return { ms: performance.now() - start, said: document.querySelector(".nudge p")?.textContent };
}

test("each nudge on the way to winning morning 9 comes within three seconds", async (context) => {
  const tab = await browser.openTab(() => {
    localStorage.setItem("whistled-across-town", `{"last_opened": "morning"}`);
  });
  for (let used = 0; used <= walkers; used++) {
    const { ms, said } = await tab.run(press, "Nudge");
    context.diagnostic(`${Math.round(ms)} ms: ${said}`);
    assert.ok(ms < limitMs, `a nudge took ${ms} ms`);
    if (used === 0) assert.match(said, /^There’s a way to go yet/);
    if (said === "These plans win. Play the morning.") return;
    await tab.run(press, "Show me");
    await tab.run(press, "Use it");
  }
  assert.fail("the nudges didn't win");
});

// One pin leaves the most to try, and a nudge that finds no way round it has searched twice.
test("a nudge in morning 9 comes within three seconds, whoever is pinned", async (context) => {
  for (const name of ["bruno", "flora", "otto", "wanda", "sam", "lena"]) {
    const save = JSON.stringify({ last_opened: "morning", pins: { morning: [name] } });
    const tab = await browser.openTab((it) => localStorage.setItem("whistled-across-town", it), save);
    const { ms, said } = await tab.run(press, "Nudge");
    context.diagnostic(`${Math.round(ms)} ms: ${said}`);
    assert.ok(ms < limitMs, `a nudge took ${ms} ms`);
    assert.match(said, ["wanda", "sam"].includes(name) ? /^There’s a way to go yet/ : /unpinning/);
  }
});
