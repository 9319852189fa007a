#!/usr/bin/env node
// What a page test can't do or see on a phone: a zoom, a pen, and large text.
import assert from "node:assert/strict";
import { test } from "node:test";
import { openPhone } from "./support/chromium.mjs";

const plates = Object.entries({
  turkey: [1000, 600], pie: [700, 200], cake: [1300, 1000], potatoes: [700, 1000],
  corn: [1300, 200], rolls: [500, 420], eggs: [1500, 780], gravy: [500, 780],
  cranberry: [1500, 420], peas: [920, 150], sprouts: [1080, 1050],
}).map(([dish, [x, y]]) => ({ dish, at: { x, y } }));

const caps = [["town", 60, 600], ["country", 1940, 600], ["town", 1000, 400], ["country", 400, 600]]
  .map(([family, x, y]) => ({ family, at: { x, y } }));

// The raid on the plain table, at a weekend's first dinner, saved in today's form.
function raid(turns_taken, opponent = null) {
  const game = { dinner: { plates }, opener: "town", caps, turns_taken };
  return { game, opponent, length: "weekend", earlier: [], signers: turns_taken == 12 ? [{}] : [] };
}

const turnsTaken = "JSON.parse(localStorage.dinner).game.turns_taken";

for (const [headStart, order] of [[0, [1, 2]], [0, [2, 1]], [30, [1, 2]]]) {
  test(`a pinch zooms and spends no cap, with a head start of ${headStart} px, lifting ${order}`, async () => {
    const phone = await openPhone(raid(2));
    const { x, y } = await phone.middle("#dish-turkey .foot");
    await phone.land(1, { x: x - 15 + headStart, y: y + 40 });
    await phone.slide([1, -headStart, 0]);
    await phone.land(2, { x: x + 15, y: y + 40 });
    await phone.slide([1, -90, 0], [2, 90, 0]);
    for (const finger of order) await phone.lift(finger);
    await phone.until("visualViewport.scale > 1.5");
    assert.equal(await phone.read(turnsTaken), 2);
    await phone.close();
  });
}

test("a pen that rolls 10 px taps a dish, and one that goes 11 px flicks at 1%", async () => {
  const phone = await openPhone(raid(2), { width: 375, height: 553 });
  const { x, y } = await phone.middle("#dish-eggs .foot");
  async function stroke(down) {
    for (const [type, shift] of [["mousePressed", 0], ["mouseMoved", down], ["mouseReleased", down]]) {
      await phone.send("Input.dispatchMouseEvent", { type, x, y: y + shift, button: "left", pointerType: "pen" });
    }
  }

  await stroke(10);
  await phone.until(`document.querySelector(".route")`);
  assert.equal(await phone.read(turnsTaken), 2);
  await stroke(11);
  await phone.until(`${turnsTaken} == 3`);
  assert.equal(await phone.read(`document.querySelector("#power").value`), "1");
  await phone.close();
});

test("a pen points at a dish on the menu card while it hovers, and marks the one that it taps", async () => {
  const phone = await openPhone(raid(2), { width: 1280, height: 800 });
  async function pen(type, selector) {
    const button = type == "mouseMoved" ? "none" : "left";
    await phone.send("Input.dispatchMouseEvent", { type, ...await phone.middle(selector), button, clickCount: 1, pointerType: "pen" });
  }

  const shows = name => phone.until(`document.querySelector(".pointed-at .name")?.textContent == ${JSON.stringify(name)}`);
  const [turkey, pie] = [".menu li:nth-child(1)", ".menu li:nth-child(2)"];
  for (const type of ["mouseMoved", "mousePressed", "mouseReleased"]) await pen(type, turkey);
  await pen("mouseMoved", pie);
  await shows("Cherry pie");
  await pen("mouseMoved", "h1");
  await shows("Roast turkey");
  await phone.close();
});

// Scrolls so far down while the dinner ends, presses See the table, and expects both buttons to be
// in view, and the table above them.
async function checkSeeTheTable(save, device, scroll) {
  const phone = await openPhone(save, device);
  await phone.read(`scrollTo(0, ${scroll})`);
  await phone.until(`document.querySelector(".parchment")?.getAnimations().length == 0`);
  await phone.land(1, await phone.middle(".choices button:nth-child(2)"));
  await phone.lift(1);
  await phone.until(`!document.querySelector(".parchment")`);
  const table = await phone.box(".wood");
  for (const button of [".afters .primary", ".afters .read"]) {
    const { left, right, top, bottom } = await phone.box(button);
    assert.ok(left >= 0 && right <= device.width, `${button} runs from ${left} across to ${right}`);
    assert.ok(top >= table.bottom && bottom <= device.height, `${button} runs from ${top} down to ${bottom}`);
  }

  assert.ok(table.top >= 0, "the table is off the top");
  assert.equal(await phone.read("document.documentElement.scrollWidth"), device.width);
  await phone.close();
}

for (const scroll of [0, 9999]) {
  test(`with text at 24 px, See the table shows the buttons after Norbert's last cap, from ${scroll} px down`, () =>
    checkSeeTheTable(raid(11, "norbert"), { width: 390, height: 664, text: 24 }, scroll));
}

for (const [width, height] of [[320, 480], [360, 640], [375, 553], [430, 932]]) {
  const cases = [[20, "weekend", 300], [24, "weekend", 0], [24, "one_dinner", 9999]];
  test(`at ${width} by ${height}, with large text, See the table shows the buttons`, () =>
    Promise.all(cases.map(([text, length, scroll]) =>
      checkSeeTheTable({ ...raid(12, "agatha"), length }, { width, height, text }, scroll))));
}
