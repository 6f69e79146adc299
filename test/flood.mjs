#!/usr/bin/env node
// One account saves the largest plans and tiles, many at once, until it's refused. What everyone
// else's screens ask for then has to be answered, and to be small enough to load.
import assert from "node:assert/strict";
import { signIn, startServer } from "./server.mjs";

const mostTries = 30_000;
const mostBytes = 7_000_000;

const server = await startServer({ admin: "ann", seconds: 300 });
const ann = await signIn("ann");

// Returns how many calls were saved.
async function flood(path, bodyOf) {
  let tries = 0, saved = 0;
  async function sendUntilRefused() {
    while (tries < mostTries) {
      const { status, text } = await ann.post(path, bodyOf(tries++));
      if (status !== 200) return assert.equal(status, 400, text);
      saved++;
    }
  }

  await Promise.all(Array.from({ length: 16 }, sendUntilRefused));
  return saved;
}

async function expectReadable(path, body) {
  const { status, text } = await ann.post(path, body);
  assert.equal(status, 200, `${path}: ${text.slice(0, 200)}`);
  assert.ok(Buffer.byteLength(text) < mostBytes, `${path} is too large`);
}

const ingredients = "Frit 50";
const recipe_id = await ann.call("recipes/add", { details: { name: "Cobalt", ingredients } });

const widest = "\u0001";  // This takes six bytes in JSON.
const notes = widest.repeat(1_000);
const temperatureOf = (i) => ({ degrees: 932 + (i % 1_621), scale: "fahrenheit" });
const holds = Array.from({ length: 20 }, (_, id) => ({
  id,
  temperature: temperatureOf(id * 50),
  minutes: 2_880,
}));

const details = { name: widest.repeat(80), recipe_id, holds, notes };
const plans = await flood("plans/add", () => ({ details }));
const tiles = await flood("tiles/add", (i) => ({
  recipe_id,
  ingredients,
  report: { reading: { temperature: temperatureOf(i), minutes: 1, width: 300 }, notes },
}));

assert.deepEqual({ plans, tiles }, { plans: 500, tiles: 1_000 });
await expectReadable("plans/list", {});
await expectReadable("plans/list", { recipe_id });
await expectReadable("tiles/list", { recipe_id });
await expectReadable("recipes/list", {});
server.stop();
