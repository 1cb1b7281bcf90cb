#!/usr/bin/env node
// With forced colors on, in a dark theme and a light one, this goes by the pixels that are drawn.
import { isDeepStrictEqual } from "node:util";
import { withTab } from "./support/chromium.mjs";

const labeled = label => `button[aria-label='${label}']`;
const square = name => `.squares [aria-label^='${name},']`;
const chapter = number => `[role=tab]:nth-child(${number})`;
const endDay = ".days button:last-child";

// Runs in the page. For each match, it says whether most of it stands out from the page's
// background, and which of its words have less contrast than WCAG's 4.5.
async function inspect(screenshot, selector) {
  const bytes = Uint8Array.from(atob(screenshot), letter => letter.charCodeAt(0));
  const picture = await createImageBitmap(new Blob([bytes]));
  const canvas = new OffscreenCanvas(picture.width, picture.height)
    .getContext("2d", { willReadFrequently: true });
  canvas.drawImage(picture, 0, 0);

  const linear = byte => byte <= 10 ? byte / 3295 : ((byte / 255 + 0.055) / 1.055) ** 2.4;
  const contrast = (a, b) => (Math.max(a, b) + 0.05) / (Math.min(a, b) + 0.05);

  // The luminances in a box, the commonest first.
  function shades({ x, y, width, height }) {
    const { data } = canvas.getImageData(...[x, y, width, height].map(it => it * devicePixelRatio));
    const counts = new Map();
    for (let i = 0; i < data.length; i += 4) {
      const shade = 0.2126 * linear(data[i]) + 0.7152 * linear(data[i + 1]) + 0.0722 * linear(data[i + 2]);
      counts.set(shade, (counts.get(shade) ?? 0) + 1);
    }

    return [...counts].sort((a, b) => b[1] - a[1]).map(([shade]) => shade);
  }

  function isFaint(text) {
    const range = new Range();
    range.selectNode(text);
    return [...range.getClientRects()].filter(line => line.width > 2).map(shades)
      .some(line => line.every(shade => contrast(shade, line[0]) < 4.5));
  }

  const [background] = shades({ x: 0, y: innerHeight - 4, width: 4, height: 4 });
  return [...document.querySelectorAll(selector)].filter(it => it.checkVisibility()).map(element => {
    const texts = document.createTreeWalker(element, NodeFilter.SHOW_TEXT), faint = [];
    while (texts.nextNode()) {
      const text = texts.currentNode;
      const isFolded = text.parentElement.matches("details:not([open])");
      if (text.data.trim() && !isFolded && isFaint(text)) faint.push(text.data);
    }

    // An outline is no fill, so this leaves out the edges.
    const { x, y, width, height } = element.getBoundingClientRect();
    const [fill] = shades({ x: x + 3, y: y + 3, width: width - 6, height: height - 6 });
    return { isFilled: contrast(fill, background) >= 3, faint };
  });
}

async function look(tab) {
  await tab.run(() => Promise.allSettled(document.getAnimations().map(it => it.finished)).then(() => {}));
  const { data } = await tab.send("Page.captureScreenshot");
  return {
    filled: async selector => (await tab.run(inspect, data, selector)).map(it => it.isFilled),
    faint: async selector => (await tab.run(inspect, data, selector)).flatMap(it => it.faint),
  };
}

async function checkBega(tab, expect) {
  await tab.click(chapter(8));
  const { filled, faint } = await look(tab);
  expect("Yonas's hours", await filled(".calendar li:nth-child(2) .hours > *"), [false, true, true, false]);
  expect("Almaz's hours", await filled(".lonely li:first-child .hours > *"), [false, false, true, false]);
  expect("the cups", await filled(".cups > *"), [...Array(6).fill(true), false, false, false]);
  expect("the chosen tool and newcomer", await filled(".tool, .newcomers button"), [true, false, false, true]);
  expect("their faint words", await faint(".tool, .newcomers button"), []);
}

// What the page shows must agree with what it tells a screen reader, or says in words.
async function checkScreen(tab, expect, name) {
  const { filled, faint } = await look(tab);
  const told = await tab.run(() => {
    const all = selector => [...document.querySelectorAll(selector)];
    const [poured, everyone] = document.querySelector(".tally").textContent.match(/\d+/g).map(Number);
    return {
      hours: all(".hours").flatMap(hours =>
        ["morning", " noon", "afternoon", "evening"].map(hour => hours.ariaLabel.includes(hour))),
      cups: Array.from({ length: everyone }, (_, i) => i < poured),
      chosen: all("[aria-pressed], [aria-selected]")
        .map(it => (it.ariaPressed ?? it.ariaSelected) === "true"),
    };
  });

  expect(`${name}, faint words`, await faint(".page"), []);
  expect(`${name}, hours`, await filled(".hours > *"), told.hours);
  expect(`${name}, cups`, await filled(".cups > *"), told.cups);
  expect(`${name}, what's chosen`, await filled("[aria-pressed], [aria-selected]"), told.chosen);
}

// Each screen is reached by its clicks from the one before.
const screens = {
  "a won chapter": [chapter(1), ...["N3", "L9", "D8"].map(square)],
  "a pinned home and a hint": [chapter(6), labeled("Yard"), ".lonely button", ".hint summary"],
  "a spent tool": [chapter(10), labeled("Gate"), square("K3")],
  "a refused choice": [chapter(8), endDay, labeled("Have Tigist host today")],
  "a lost season": [...Array(6).fill(endDay), labeled("Take back")],
};

async function checkDialogs(tab, expect) {
  for (const [opener, closer] of [["How to play", "footer button"], ["Start over", "button"]]) {
    await tab.click(labeled(opener));
    expect(`${opener}, faint words`, await (await look(tab)).faint("dialog"), []);
    await tab.click(`dialog ${closer}`);
  }
}

function expectIn(theme) {
  return (what, found, wanted) => {
    if (isDeepStrictEqual(found, wanted)) return;
    console.error(`${theme}: ${what}: ${JSON.stringify(found)}, and not ${JSON.stringify(wanted)}`);
    process.exitCode = 1;
  };
}

await withTab(async tab => {
  // The window is tall enough for the whole page.
  await tab.send("Emulation.setDeviceMetricsOverride", {
    width: 1280, height: 2200, deviceScaleFactor: 2, mobile: false,
  });
  for (const theme of ["dark", "light"]) {
    await tab.send("Emulation.setEmulatedMedia", {
      features: [
        { name: "forced-colors", value: "active" },
        { name: "prefers-color-scheme", value: theme },
        { name: "prefers-reduced-motion", value: "reduce" },
      ],
    });
    await tab.visitAfresh();
    const expect = expectIn(theme);
    await checkBega(tab, expect);
    for (const [name, clicks] of Object.entries(screens)) {
      for (const selector of clicks) await tab.click(selector);
      await checkScreen(tab, expect, name);
    }

    await checkDialogs(tab, expect);
  }
});
