// What the scripts share: they start the built server, set up a salon, and call it as its owner.
const assert = require("node:assert");
const { spawn } = require("node:child_process");
const { setTimeout: sleep } = require("node:timers/promises");

const { PROGRAM, URL: site } = process.env;
const login = { email: "owner@example.com", password: "a-password" };
let cookie = "";
let slowestMs = 0;

async function post(route, body) {
  const began = performance.now();
  const headers = { "content-type": "application/json", "idempotency-key": crypto.randomUUID(), origin: site, cookie };
  const reply = await fetch(`${site}/_calls/${route}`, { method: "POST", headers, body: JSON.stringify(body) });
  slowestMs = Math.max(slowestMs, performance.now() - began);
  return reply;
}

async function call(route, body = {}) {
  const reply = await post(route, body);
  if (!reply.ok) assert.fail(`${route}: ${await reply.text()}`);
  return reply.json();
}

async function signIn() {
  for (let tries = 0; !(await fetch(`${site}/healthz`).catch(() => null))?.ok; tries++) {
    assert(tries < 300, "the server didn't start");
    await sleep(100);
  }

  cookie = (await post("account/sign_in", login)).headers.getSetCookie()[0].split(";")[0];
}

// The stages take turns at working and waiting.
async function addTreatment(lengths) {
  const stages = lengths.map((minutes, id) => ({ id, name: "Stage", kind: id % 2 ? "waiting" : "working", minutes }));
  await call("treatments/add", { treatment: { name: `In ${lengths.length} stages`, color: "rose", stages } });
}

// Each treatment is a list of its stages' lengths. All the stylists work these hours every day.
async function setUp({ chairs, treatments, stylistCount, hours }) {
  const was = await call("salon/settings");
  await call("salon/update", { change: { was, now: { ...was, chairs } } });
  for (const lengths of treatments) await addTreatment(lengths);

  const week = Array(7).fill(hours);
  for (let i = 0; i < stylistCount; i++) await call("stylists/add", { stylist: { name: `Stylist ${i}`, week } });
}

async function withServer(work) {
  const env = { ...process.env, ADMIN_EMAIL: login.email, ADMIN_PASSWORD: login.password };
  const server = spawn(PROGRAM, { env, stdio: "ignore", timeout: 300_000 });
  try {
    await signIn();
    await work();
  } finally {
    server.kill();
  }
}

module.exports = { call, post, setUp, slowestCallMs: () => slowestMs, withServer };
