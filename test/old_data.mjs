#!/usr/bin/env node
// The built server opens data/shared_names.tar.gz, which was saved by the last release that let
// anyone join. Besides its Admin, it has two potters who both joined as "ann", each with a tile and
// a plan of Cobalt, a third "ann" whose invitation is waiting, and an unused recipe, Iron.
import assert from "node:assert/strict";
import { execFileSync } from "node:child_process";
import { mkdirSync } from "node:fs";
import { signIn, startServer } from "./server.mjs";

mkdirSync("data", { mode: 0o700 });
const archive = `${import.meta.dirname}/data/shared_names.tar.gz`;
execFileSync("tar", ["--no-same-owner", "-xzf", archive, "-C", "data"]);

const settings = { DATA: "data", DATA_THERE: "1", SMTP: "log" };
const server = await startServer({ admin: "new", seconds: 120, settings });

const editOf = (was, changes) => ({ was, now: { ...was, ...changes } });

// The settings add their admin, though there's already an "Admin".
const { call: admin } = await signIn("new");
assert.ok((await admin("account/me")).is_admin);
const names = (await admin("people/list")).map((person) => person.name);
assert.deepEqual(names.sort(), ["Admin", "Admin", "ann", "ann", "ann"]);

// Each ann can edit her own tile and plan, and not the other's.
const [cobalt, iron] = await admin("recipes/list");
const tiles = (await admin("tiles/list", { recipe_id: cobalt.id })).map((listed) => listed.tile);
const plans = (await admin("plans/list")).map((sketch) => sketch.plan);
plans.sort((a, b) => (a.id < b.id ? -1 : 1));  // Ids sort in the order that they were made.
for (const [own, who] of ["ann", "ann2"].entries()) {
  const { call: ann } = await signIn(who);
  for (const i of [0, 1]) {
    const [tile, plan, status] = [tiles[i], plans[i], i === own ? 200 : 403];
    const changes = { notes: who };
    await ann("tiles/correct", { id: tile.id, report: editOf(tile.report, changes) }, status);
    await ann("plans/update", { id: plan.id, details: editOf(plan.details, changes) }, status);
  }
}

// Their temperatures are read as they were saved.
const readings = tiles.map((tile) => tile.report.reading);
for (const { temperature } of [...readings, ...plans.flatMap((plan) => plan.details.holds)]) {
  assert.deepEqual(temperature, { degrees: 1100, scale: "celsius" });
}

// The ann who is waiting gets a new link, and nobody else can become one.
await admin("people/invite", { name: "ann", email: "ann3@example.com", role: "potter" });
await server.waitForLog(`to "ann3@example.com"`);
const fourth = { name: "ann", email: "ann4@example.com", role: "potter" };
assert.equal((await admin("people/invite", fourth, 400)).field, "name");

// A recipe that was already saved has fixed ingredients too.
const remix = { id: iron.id, details: editOf(iron.details, { ingredients: "More zinc" }) };
assert.equal((await admin("recipes/update", remix, 400)).field, "ingredients");
server.stop();
