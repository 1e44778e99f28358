#!/usr/bin/env node
// Clearing the marks is all or nothing, whichever change the browser refuses. It's a script, as a
// page test can only fill the storage.
import assert from "node:assert/strict";
import { openSite } from "./support/chromium.mjs";

const page = await openSite(process.env.SITE);

// Loads the page with one finished class, whose report is waiting.
async function finishClass() {
  await page.run(() => {
    const id = { number: 417, size: "small" };
    localStorage.clear();
    localStorage.looks = JSON.stringify({ classes: [id] });
    localStorage.lesson = JSON.stringify({ id, progress: { calling: Array(16).fill(0) } });
  });

  await page.reload();
}

// Says yes to clearing, and returns what the page then says, offers and has stored.
async function clearMarks(refusedMethods) {
  const find = async search => {
    while (!search()) await new Promise(requestAnimationFrame);
    return search();
  };

  const button = words => [...document.querySelectorAll("button")].find(b => b.innerText === words);
  const stored = () => JSON.stringify(Object.entries(localStorage).sort());
  await find(() => localStorage.career);
  (await find(() => button("Clear my marks"))).click();
  const before = stored();
  for (const method of refusedMethods) {
    Storage.prototype[method] = () => { throw new DOMException("Refused", "SecurityError") };
  }

  (await find(() => button("Clear them"))).click();
  const [says] = await find(() => document.body.innerText.match(/Your marks .*/));
  const offers = ["See your report", "Clear my marks"].filter(button);
  return { says, offers, isUnchanged: stored() === before };
}

// Leaves no room for even one more character.
function fillStorage() {
  for (let size = 1 << 23; size >= 1; size >>= 1) {
    try { localStorage.filler = (localStorage.filler ?? "") + "x".repeat(size) } catch {}
  }
}

try {
  for (const refused of [["setItem"], ["removeItem"], ["setItem", "removeItem"]]) {
    await finishClass();
    assert.deepEqual(await page.run(clearMarks, refused), {
      says: "Your marks couldn’t be cleared.",
      offers: ["See your report", "Clear my marks"],
      isUnchanged: true,
    }, `${refused}`);
  }

  // Clearing needs no spare room.
  await finishClass();
  await page.run(async () => {
    while (!localStorage.career) await new Promise(requestAnimationFrame);
  });
  await page.run(fillStorage);
  assert.deepEqual(await page.run(clearMarks, []), {
    says: "Your marks have been cleared.",
    offers: [],
    isUnchanged: false,
  });
} finally {
  await page.close();
}
