#!/usr/bin/env node
// Times the built page's nudges in morning 9, which has the most walks to try. This is a script
// because a page test's clock stands still while the page works.
import assert from "node:assert/strict";
import { test } from "node:test";
import { startBrowser } from "./chromium.mjs";

const limitMs = 3000;
const walkers = 6;

const browser = await startBrowser({ timeLimitMinutes: 2 });

// Returns what the nudge says.
async function nudgeInTime(tab, context) {
  const ms = await tab.press("Nudge");
  const said = await tab.run(() => document.querySelector(".nudge p")?.textContent);
  context.diagnostic(`${Math.round(ms)} ms: ${said}`);
  assert.ok(ms < limitMs, `a nudge took ${ms} ms`);
  return said;
}

test("each nudge on the way to winning morning 9 comes within three seconds", async (context) => {
  const tab = await browser.openTab({ last_opened: "morning" });
  for (let used = 0; used <= walkers; used++) {
    const said = await nudgeInTime(tab, context);
    if (used === 0) assert.match(said, /^There’s a way to go yet/);
    if (said === "These plans win. Play the morning.") return;
    await tab.press("Show me");
    await tab.press("Use it");
  }
  assert.fail("the nudges didn't win");
});

// One pin leaves the most to try, and a nudge that finds no way round it has searched twice.
test("a nudge in morning 9 comes within three seconds, whoever is pinned", async (context) => {
  for (const name of ["bruno", "flora", "otto", "wanda", "sam", "lena"]) {
    const tab = await browser.openTab({ last_opened: "morning", pins: { morning: [name] } });
    const said = await nudgeInTime(tab, context);
    assert.match(said, ["wanda", "sam"].includes(name) ? /^There’s a way to go yet/ : /unpinning/);
  }
});
