#!/usr/bin/env node
// Gives the built server far more schools than one publisher would have, and checks that its
// schedule is still right and still quick.
import assert from "node:assert/strict";
import { spawn } from "node:child_process";
import { setTimeout as sleep } from "node:timers/promises";

const schoolCount = 2000, pagesEach = 30, callsEach = 3, mostPages = 100_000;
const orderCount = Number(process.env.ORDER_COUNT ?? 200);  // slow/every_school_confirms.sh sets this.
const { PROGRAM, URL: site } = process.env;
const login = { email: "manager@example.com", password: "a-long-password" };
const year = new Date().getUTCFullYear() + 4;
let cookie = "";

// At this pace all the work fits, and `mostPages` alone don't, whichever day of the year it is.
const slowPace = 80;

async function call(name, parameters = {}) {
  const reply = await fetch(`${site}/_calls/${name}`, {
    method: "POST",
    headers: { "content-type": "application/json", "idempotency-key": crypto.randomUUID(), origin: site, cookie },
    body: JSON.stringify(parameters),
  });
  const body = await reply.text();
  assert.ok(reply.ok, `${name} gave ${reply.status}: ${body}`);
  cookie ||= reply.headers.getSetCookie().map(line => line.split(";")[0]).join("; ");
  return body && JSON.parse(body);
}

const slowest = new Map();

async function timed(label, work) {
  const started = performance.now();
  const result = await work();
  const took = Math.round(performance.now() - started);
  assert.ok(took < 10_000, `${label} took ${took} ms.`);
  slowest.set(label, Math.max(took, slowest.get(label) ?? 0));
  return result;
}

const timedCall = (name, parameters) => timed(name, () => call(name, parameters));

async function waitUntilServing() {
  for (let tries = 0; tries < 300; tries++) {
    if (await fetch(`${site}/healthz`).then(reply => reply.ok, () => false)) return;
    await sleep(100);
  }
  assert.fail("the server didn't start");
}

async function addSchool(number) {
  const details = { name: `School ${number} `.padEnd(120, "é"), first_day: `${year}-09-01`, likely_pages: pagesEach };
  const id = await call("schools/add", { warned_of: [], details });
  for (let i = 0; i < callsEach; i++) {
    const call_back = i === 0 ? `${year}-01-04` : null;  // The later calls keep this.
    await call("answers/log_call", { id, call: { outcome: "no_answer", note: "Try again after lunch.", call_back } });
  }
}

async function setPace(pages_per_day) {
  const was = await call("production/settings");
  await call("production/save_settings", { change: { was, now: { ...was, pages_per_day } } });
}

async function saveWarned(name, warning, parameters, namedCount = schoolCount) {
  assert.equal(warning.length, namedCount);
  const warned_of = warning.map(harm => harm.listing);
  return timed(`${name} with ${namedCount} schools in its warning`, () => call(name, { ...parameters, warned_of }));
}

async function undoWarned(id, namedCount) {
  const { history: [{ id: entry_id }], can_undo } = await timedCall("schools/profile", { id });
  assert.ok(can_undo);
  await saveWarned("answers/undo", await timedCall("warning/for_undo", { id, entry_id }), { id, entry_id }, namedCount);
}

async function checkSchedule() {
  const [{ schools }, august] = await timed(`Scheduling ${schoolCount} schools`, async () => [
    await call("schools/overview"),
    await call("schedule/month", { chosen: `${year}-08` }),
  ]);

  assert.equal(schools.length, schoolCount);
  assert.ok(schools.every(({ timing }) => timing.last_safe_day < timing.work.start));
  assert.ok(schools.every(({ call_back }) => call_back === `${year}-01-04`));
  assert.ok(august.days.every(day => day.load === (day.is_open ? 100 : 0)));
}

// The longest warning has to fit in the request that saves each kind of change. This leaves every
// school waiting, with the details that it had.
async function checkLongestWarnings() {
  const { id, details } = (await call("schools/overview")).schools.at(-1), pages = mostPages;
  const larger = { ...details, likely_pages: pages };
  const seen = answer => ({ id, answer });
  const forDetails = (id, { name, first_day, likely_pages }) =>
    call("warning/for_details", { id, name, first_day, likely_pages });
  const forAnswer = answer => call("warning/for_answer", { id, answer });

  await saveWarned("schools/update", await forDetails(id, larger), { id, change: { was: details, now: larger } });
  await call("answers/decline", { seen: seen("waiting"), note: "" });
  await undoWarned(id, schoolCount);
  await call("answers/decline", { seen: seen("waiting"), note: "" });
  await saveWarned("answers/reopen", await forAnswer("waiting"), { seen: seen("declined") });
  await call("schools/update", { id, warned_of: [], change: { was: larger, now: details } });
  await saveWarned("answers/confirm", await forAnswer({ confirmed: { pages } }), { seen: seen("waiting"), pages, note: "" });

  const [begun, done] = [{ pages, finished: 0 }, { pages, finished: pages }];
  await call("answers/update_order", { id, warned_of: [], change: { was: begun, now: done }, note: "" });
  const latest = { name: "Latest", first_day: `${year}-09-02`, likely_pages: pages };
  const latestId = await saveWarned("schools/add", await forDetails(null, latest), { details: latest });
  await call("schools/remove", { seen: { id: latestId, answer: "waiting" } });
  await saveWarned("answers/update_order", await forAnswer({ confirmed: begun }), { id, change: { was: done, now: begun }, note: "" });
  await call("answers/reopen", { seen: seen({ confirmed: begun }), warned_of: [] });
}

// Every school fits, so they confirm with no warning, the last added first. Returns their ids.
async function confirmOrders() {
  const ids = (await call("schools/overview")).schools.map(({ id }) => id);
  await timedCall("answers/offer", { id: ids.at(-1), pages: mostPages });
  const orderIds = ids.slice(0, orderCount);
  for (const id of orderIds) {
    await call("answers/confirm", { seen: { id, answer: "waiting" }, warned_of: [], pages: pagesEach, note: "" });
  }
  return orderIds;
}

async function checkWorkPlan(orderIds) {
  const { order_ids, days } = await timedCall("schedule/work_ahead");
  assert.deepEqual(order_ids, orderIds);
  assert.ok(days.every(({ shares }) => shares.reduce((sum, { pages }) => sum + pages, 0) === slowPace));
  assert.equal((await timedCall("schools/overview")).forecast.late_count, 0);
}

// Gives the first order the most pages that it can have. Returns its id and its answer.
async function makeEveryOrderLate([id]) {
  const [was, now] = [{ pages: pagesEach, finished: 0 }, { pages: mostPages, finished: 0 }];
  const status = { id, answer: { confirmed: now } };
  const warning = await timedCall("warning/for_answer", status);
  assert.ok(warning.every(({ delivery }) => delivery.ready.late));
  await saveWarned("answers/update_order", warning, { id, change: { was, now }, note: "" }, orderCount);
  assert.equal((await timedCall("schools/overview")).forecast.late_count, orderCount);
  return status;
}

async function checkUndoKeepsTurn(largestOrder, orderIds) {
  await call("answers/decline", { seen: largestOrder, note: "" });
  await undoWarned(largestOrder.id, orderCount);
  assert.deepEqual((await call("schedule/work_ahead")).order_ids, orderIds);
}

async function checkAdvisedPace() {
  const settings = await call("production/settings"), { pace_needed } = (await call("schools/overview")).forecast;
  const tryPace = pages_per_day => timedCall("production/preview", { proposed: { ...settings, pages_per_day } });
  const [enough, tooSlow] = [await tryPace(pace_needed), await tryPace(pace_needed - 1)];
  assert.deepEqual([enough.pages_behind, enough.late_count, enough.pace_needed ?? null], [0, 0, null]);
  assert.ok(tooSlow.pages_behind > 0 && tooSlow.pace_needed === pace_needed);
}

const server = spawn(PROGRAM, {
  env: { ...process.env, ADMIN_EMAIL: login.email, ADMIN_PASSWORD: login.password },
  stdio: "ignore",
});

try {
  await waitUntilServing();
  await call("account/sign_in", login);
  await call("production/add_closure", { closure: { first: `${year}-01-01`, last: `${year}-05-31`, reason: "Moving" } });
  for (let first = 0; first < schoolCount; first += 10) {
    await Promise.all(Array.from({ length: 10 }, (_, i) => addSchool(first + i)));
  }
  await checkSchedule();

  await setPace(slowPace);
  await checkLongestWarnings();

  const orderIds = await confirmOrders();
  await checkWorkPlan(orderIds);
  const largestOrder = await makeEveryOrderLate(orderIds);
  await checkUndoKeepsTurn(largestOrder, orderIds);
  await checkAdvisedPace();

  for (const [label, took] of slowest) console.log(`${label} took up to ${took} ms.`);
} finally {
  server.kill();
}
