#!/usr/bin/env node
// After a laptop's sleep, filling leaves alone all the nights that have ended meanwhile.
import assert from "node:assert/strict";
import { withPage } from "./helpers/chromium.mjs";

const names = ["Ana", "Bruno", "Carla", "Davi", "Elisa", "Fabio"];
const roster = {
  systems: [{ id: 1, name: "Pix", usual_limit: 10 }],
  people: names.map((name, at) => ({ id: 2 + at, name, wait: 10, knows: [1] })),
  nights: {},
  next_id: 8,
};

await withPage("2027-03-02T06:59:40Z", async page => {
  await page.openBackup(roster);
  await page.setClock("2027-03-05T12:00:00Z");
  await page.click("Fill 93 empty places");
  await page.until(() => document.body.textContent.includes("Every place is filled."));
  const filled = await page.run(() =>
    [...document.querySelectorAll(".day")].map(
      day => [...day.querySelectorAll(".name")].filter(name => name.textContent !== "–").length,
    ),
  );
  assert.deepEqual(filled, [...Array(4).fill(0), ...Array(27).fill(3)]);
});
