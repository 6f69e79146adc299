// Starts the built server and calls it, for the scripts beside this file.
import assert from "node:assert/strict";
import { spawn } from "node:child_process";
import { setTimeout as sleep } from "node:timers/promises";

const { PROGRAM, URL } = process.env;
const password = "a-password";
const emailOf = (who) => `${who}@example.com`;

// Returns the server once it answers. Its settings add `admin`, and it's killed after `seconds`.
export async function startServer({ admin, seconds, settings = {} }) {
  const child = spawn(PROGRAM, {
    env: { ...process.env, ...settings, ADMIN_EMAIL: emailOf(admin), ADMIN_PASSWORD: password },
    stdio: ["ignore", "ignore", "pipe"],
    timeout: seconds * 1_000,
  });
  const stop = () => child.kill();
  process.on("exit", stop);

  let log = "";
  child.stderr.on("data", (text) => (log += text));

  async function waitUntil(isReady) {
    while (!(await isReady())) {
      assert.ok(child.exitCode === null && !child.killed, `the server stopped:\n${log}`);
      await sleep(100);
    }
  }

  await waitUntil(() => fetch(`${URL}/healthz`).then((reply) => reply.ok, () => false));
  return { stop, waitForLog: (text) => waitUntil(() => log.includes(text)) };
}

// Returns two ways to make a call as this person. `post` gives the reply, whatever it is. `call`
// expects it to have `status`, and gives the value in it.
export async function signIn(who) {
  let cookie = "";
  async function post(path, body = {}) {
    const reply = await fetch(`${URL}/_calls/${path}`, {
      method: "POST",
      headers: { "content-type": "application/json", origin: URL, cookie },
      body: JSON.stringify(body),
    });
    cookie ||= reply.headers.getSetCookie().map((line) => line.split(";")[0]).join("; ");
    return { status: reply.status, text: await reply.text() };
  }

  async function call(path, body = {}, status = 200) {
    const reply = await post(path, body);
    assert.equal(reply.status, status, `${path}: ${reply.text.slice(0, 200)}`);
    return JSON.parse(reply.text);
  }

  await call("account/sign_in", { email: emailOf(who), password });
  return { post, call };
}
