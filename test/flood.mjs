#!/usr/bin/env node
// One account saves the largest plans and tiles, many at once, until it's refused. What everyone
// else's screens ask for then has to be answered, and to be small enough to load.
import assert from "node:assert/strict";
import { spawn } from "node:child_process";
import { setTimeout as sleep } from "node:timers/promises";

const { PROGRAM, URL } = process.env;
const [email, password] = ["ann@example.com", "a-password"];
const mostTries = 30_000;
const mostBytes = 7_000_000;

const server = spawn(PROGRAM, {
  env: { ...process.env, ADMIN_EMAIL: email, ADMIN_PASSWORD: password },
  stdio: "ignore",
  timeout: 300_000,
});
process.on("exit", () => server.kill());

let cookie = "";
async function call(path, body) {
  const reply = await fetch(`${URL}/_calls/${path}`, {
    method: "POST",
    headers: { "content-type": "application/json", origin: URL, cookie },
    body: JSON.stringify(body),
  });
  cookie ||= reply.headers.getSetCookie().map((line) => line.split(";")[0]).join("; ");
  return { status: reply.status, text: await reply.text() };
}

// Returns how many calls were saved.
async function flood(path, bodyOf) {
  let tries = 0, saved = 0;
  async function sendUntilRefused() {
    while (tries < mostTries) {
      const { status, text } = await call(path, bodyOf(tries++));
      if (status !== 200) return assert.equal(status, 400, text);
      saved++;
    }
  }

  await Promise.all(Array.from({ length: 16 }, sendUntilRefused));
  return saved;
}

async function expectReadable(path, body) {
  const { status, text } = await call(path, body);
  assert.equal(status, 200, `${path}: ${text.slice(0, 200)}`);
  assert.ok(Buffer.byteLength(text) < mostBytes, `${path} is too large`);
}

while (!(await fetch(`${URL}/healthz`).then((reply) => reply.ok, () => false))) {
  assert.ok(server.exitCode === null && !server.killed, "the server didn't start");
  await sleep(100);
}

await call("account/sign_in", { email, password });
const ingredients = "Frit 50";
const listing = await call("recipes/add", { details: { name: "Cobalt", ingredients } });
const recipe_id = JSON.parse(listing.text);

const widest = "\u0001";  // This takes six bytes in JSON.
const notes = widest.repeat(1_000);
const temperatureOf = (i) => ({ degrees: 932 + (i % 1_621), scale: "fahrenheit" });
const holds = Array.from({ length: 20 }, (_, id) => ({
  id,
  temperature: temperatureOf(id * 50),
  minutes: 2_880,
}));

const details = { name: widest.repeat(80), recipe_id, holds, notes };
const plans = await flood("plans/add", () => ({ details }));
const tiles = await flood("tiles/add", (i) => ({
  recipe_id,
  ingredients,
  report: { reading: { temperature: temperatureOf(i), minutes: 1, width: 300 }, notes },
}));

assert.deepEqual({ plans, tiles }, { plans: 500, tiles: 1_000 });
await expectReadable("plans/list", {});
await expectReadable("plans/list", { recipe_id });
await expectReadable("tiles/list", { recipe_id });
await expectReadable("recipes/list", {});
server.kill();
