#!/usr/bin/env node
// The screen shows each child of a lineup as they were drawn. This compares Chromium's pixels with
// those of a copy that no style sheet can reach. It's a script, as a page test can't read pixels.
import assert from "node:assert/strict";
import { openSite } from "./support/chromium.mjs";

const page = await openSite(process.env.SITE);

// Carries on from a kept lesson, and stops the page's animations a second after the lineup comes.
async function goToCall(size, number, call, extraStyle = "") {
  const lesson = { id: { number, size }, progress: { calling: Array(call - 1).fill(0) } };
  await page.run(text => localStorage.setItem("lesson", text), JSON.stringify(lesson));
  await page.reload();
  await page.addStyle(extraStyle);
  await page.run(async () => {
    const find = async selector => {
      while (!document.querySelector(selector)) await new Promise(requestAnimationFrame);
      return document.querySelector(selector);
    };

    (await find(".kept button")).click();
    await find(".lineup");
    for (const animation of document.getAnimations()) {
      animation.currentTime = 1000;
      animation.commitStyles();
      animation.cancel();
    }
  });
}

// Returns the numbers, from 1 to 4, of the children who aren't shown as they were drawn.
async function findMisshown() {
  const shown = await page.screenshot();
  const boxes = await page.run(coverWithCopies);
  await page.addStyle(".member { visibility: hidden } .tag { visibility: visible }");
  const areAlike = await page.run(compareBoxes, shown, await page.screenshot(), boxes);
  return [1, 2, 3, 4].filter(number => !areAlike[number - 1]);
}

// Puts a copy of each child over the page, all at the first one's size, and the way up that the
// call has them. They're in a shadow root, which no style sheet can reach. Returns their boxes.
function coverWithCopies() {
  const host = document.documentElement.appendChild(document.createElement("div"));
  host.style = "all: initial; color: var(--ink)";
  const root = host.attachShadow({ mode: "closed" });
  const figures = [...document.querySelectorAll(".member .figure")];

  // Chromium lays a page out in 64ths of a pixel, but measures a turned box a little inexactly.
  const measure = figure => {
    const { x, y, width, height } = figure.getBoundingClientRect();
    return [x, y, width, height].map(length => Math.round(length * 64) / 64);
  };

  const [, , width, height] = measure(figures[0]);
  const turn = document.querySelector(".lineup.inverted") ? "180deg" : "none";

  return figures.map(figure => {
    const [x, y] = measure(figure);
    root.appendChild(figure.cloneNode(true)).style = `position: absolute; overflow: visible;
      left: ${x}px; top: ${y}px; width: ${width}px; height: ${height}px; rotate: ${turn}`;
    return [x, y, width, height].map(length => length * devicePixelRatio);
  });
}

// For each box, whether the two pictures have exactly the same pixels in it.
async function compareBoxes(one, other, boxes) {
  const pens = await Promise.all([one, other].map(async src => {
    const image = Object.assign(new Image(), { src });
    await image.decode();
    const pen = new OffscreenCanvas(image.width, image.height).getContext("2d");
    pen.drawImage(image, 0, 0);
    return pen;
  }));

  return boxes.map(box => {
    const [levels, others] = pens.map(pen => pen.getImageData(...box).data);
    return levels.every((level, at) => level === others[at]);
  });
}

try {
  // In any class, the first four calls have one lineup in each condition. large-60 has every skin,
  // jaw, haircut, neckwear and kind of eyes and brows.
  for (const [width, height, size, number, calls] of [
    [390, 800, "small", 417, 4],
    [740, 360, "small", 417, 4],
    [1280, 800, "small", 417, 4],
    [1280, 800, "large", 60, 8],
  ]) {
    await page.resize(width, height);
    for (let call = 1; call <= calls; call++) {
      await goToCall(size, number, call);
      const misshown = await findMisshown();
      const where = `call ${call} of ${size}-${number}, at ${width}x${height}`;
      assert.deepEqual(misshown, [], `Child ${misshown} isn't shown as drawn in ${where}.`);
    }
  }

  // The comparison is fine enough to see each of these.
  for (const slip of [
    " .nose { opacity: 0 }",
    " .fringe { filter: brightness(1.15) }",
    " .mouth { translate: 0 2px }",
    " { opacity: 0.9 }",
    "::after { content: ''; position: absolute; top: 40%; padding: 3px; background: red }",
  ]) {
    await goToCall("small", 417, 1, `.member:nth-child(3)${slip}`);
    assert.deepEqual(await findMisshown(), [3], slip);
  }
} finally {
  await page.close();
}
