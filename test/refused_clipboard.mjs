#!/usr/bin/env node
// If the browser won't copy a friend's link, the page shows it for as long as it's needed. It's a
// script, as a page test's clipboard never refuses.
import assert from "node:assert/strict";
import { openSite } from "./support/chromium.mjs";

// Keeps a lesson of small-417 that was answered with these keys, so that its report is waiting.
function keepReport(keys) {
  const id = { number: 417, size: "small" };
  const calling = [...keys.replaceAll(" ", "")].map(key => key - 1);
  localStorage.looks = JSON.stringify({ classes: [id] });
  localStorage.lesson = JSON.stringify({ id, progress: { calling } });
}

// Opens the report, presses "Challenge a friend", and waits for the page to say something.
async function challengeFriend(isRefused) {
  const find = async search => {
    while (!search()) await new Promise(requestAnimationFrame);
    return search();
  };

  const button = words => [...document.querySelectorAll("button")].find(b => b.innerText === words);
  navigator.clipboard.writeText = async () => {
    if (isRefused) throw new DOMException("Refused", "NotAllowedError");
  };

  (await find(() => button("See your report"))).click();
  (await find(() => button("Challenge a friend"))).click();
  await find(() => /Link copied|Send your friend/.test(document.body.innerText));
}

const readNotices = () => document.body.innerText.match(/(Link copied|Send your friend).*/g) ?? [];

// The notice of a copied link goes by itself, which shows that the minute really passes.
for (const isRefused of [true, false]) {
  const page = await openSite(process.env.SITE);
  try {
    await page.run(keepReport, "4331 1111 4111 2124");
    await page.reload();
    await page.run(challengeFriend, isRefused);
    const notice = isRefused
      ? `Send your friend this link: ${await page.run(() => location.href)}?class=small-417`
      : "Link copied. Whoever opens it gets this same class.";
    assert.deepEqual(await page.run(readNotices), [notice]);

    await page.skipTime(60_000);
    assert.deepEqual(await page.run(readNotices), isRefused ? [notice] : []);
  } finally {
    await page.close();
  }
}
