#!/usr/bin/env node
// Runs the largest evening through the built server: 100 tables and 403 sign-ups, six weeks running.
import assert from "node:assert/strict";
import { spawn } from "node:child_process";
import { randomUUID } from "node:crypto";
import { mkdtempSync, rmSync } from "node:fs";
import { tmpdir } from "node:os";
import { join } from "node:path";
import { setTimeout as sleep } from "node:timers/promises";

const [tables, sign_ups, weeks] = [100, 403, 6];
const admin = { email: "admin@example.com", password: "a-long-password" };
const base = `http://127.0.0.1:${process.env.PORT}`;
const folder = mkdtempSync(join(tmpdir(), "skat-"));
const server = spawn(process.env.PROGRAM, [], {
  env: { ...process.env, DATA: join(folder, "data"), ADMIN_EMAIL: admin.email, ADMIN_PASSWORD: admin.password },
  stdio: "ignore",
});

let cookie = "";

async function call(name, args) {
  const reply = await fetch(`${base}/_calls/${name}`, {
    method: "POST",
    headers: { "content-type": "application/json", "idempotency-key": randomUUID(), origin: base, cookie },
    body: JSON.stringify(args),
  });
  const body = await reply.text();
  assert.equal(reply.status, 200, `${name}: ${body}`);
  cookie = reply.headers.get("set-cookie")?.split(";")[0] ?? cookie;
  return JSON.parse(body);
}

async function timed(name, args) {
  const start = performance.now();
  const result = await call(name, args);
  console.log(`${name} took ${Math.round(performance.now() - start)} ms`);
  return result;
}

async function wait_until_ready() {
  for (let tries = 0; tries < 300; tries++) {
    if (await fetch(`${base}/healthz`).then(reply => reply.ok, () => false)) return;
    await sleep(100);
  }
  assert.fail("the server didn't start");
}

const in_days = days => new Date(Date.now() + days * 86_400_000).toISOString().slice(0, 10);

async function seat_evening(date, player_ids) {
  const notice = { date, time: "19:00", venue: "Town hall", table_limit: tables, note: "" };
  const evening_id = await call("evenings/post", { notice });
  for (const player_id of player_ids) await call("sign_ups/add", { evening_id, player_id });
  await timed("proposals/propose", { evening_id });
  const { version } = await call("proposals/current", { evening_id });
  await timed("proposals/confirm", { evening_id, version });
  return (await timed("schedule/one", { id: evening_id })).chart;
}

try {
  await wait_until_ready();
  await call("account/sign_in", admin);
  const details = { name: "Open", first_day: in_days(0), last_day: in_days(99), required_evenings: weeks, time_zone: "UTC" };
  const season_id = await call("seasons/add", { details });
  const player_ids = [];
  for (let number = 0; number < sign_ups; number++) {
    player_ids.push(await call("players/add", { name: `Player ${number}` }));
  }

  for (let week = 1; week <= weeks; week++) {
    const chart = await seat_evening(in_days(7 * week), player_ids);
    assert.deepEqual(chart.tables.map(table => table.seats.length), Array(tables).fill(4));
    assert.deepEqual(chart.tables.flatMap(table => table.repeats), []);
    assert.equal(chart.waiting.length, 3);
  }

  // Three have waited each week, and nobody twice.
  const rows = await timed("standings/of_season", { season_id });
  assert.equal(rows.filter(row => row.standing.times_waited === 1).length, 3 * weeks);
} finally {
  const has_stopped = new Promise(resolve => server.once("close", resolve));
  if (server.kill()) await has_stopped;
  rmSync(folder, { recursive: true });
}
