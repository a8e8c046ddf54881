#!/usr/bin/env node
// Runs the largest evening through the built server: 100 tables and 403 sign-ups, six weeks running.
// Then it gives every table a sheet, at one more evening than the season requires.
// The admin takes over a record and is unlinked from it. Last, players drop out until a table would be left with two.
import assert from "node:assert/strict";
import { spawn } from "node:child_process";
import { randomUUID } from "node:crypto";
import { mkdtempSync, rmSync } from "node:fs";
import { tmpdir } from "node:os";
import { join } from "node:path";
import { setTimeout as sleep } from "node:timers/promises";

const [tables, sign_ups, weeks] = [100, 403, 6];
const admin = { email: "admin@example.com", password: "a-long-password" };
const base = `http://127.0.0.1:${process.env.PORT}`;
const folder = mkdtempSync(join(tmpdir(), "skat-"));
const server = spawn(process.env.PROGRAM, [], {
  env: { ...process.env, DATA: join(folder, "data"), ADMIN_EMAIL: admin.email, ADMIN_PASSWORD: admin.password },
  stdio: "ignore",
});

let cookie = "";

async function call(name, args) {
  const reply = await fetch(`${base}/_calls/${name}`, {
    method: "POST",
    headers: { "content-type": "application/json", "idempotency-key": randomUUID(), origin: base, cookie },
    body: JSON.stringify(args),
  });
  const body = await reply.text();
  assert.equal(reply.status, 200, `${name}: ${body}`);
  cookie = reply.headers.get("set-cookie")?.split(";")[0] ?? cookie;
  return JSON.parse(body);
}

async function timed(name, args) {
  const start = performance.now();
  const result = await call(name, args);
  console.log(`${name} took ${Math.round(performance.now() - start)} ms`);
  return result;
}

async function wait_until_ready() {
  for (let tries = 0; tries < 300; tries++) {
    if (await fetch(`${base}/healthz`).then(reply => reply.ok, () => false)) return;
    await sleep(100);
  }
  assert.fail("the server didn't start");
}

const in_days = days => new Date(Date.now() + days * 86_400_000).toISOString().slice(0, 10);

async function seat_evening(date, player_ids) {
  const notice = { date, time: "19:00", venue: "Town hall", table_limit: tables, note: "" };
  return seat(await call("evenings/post", { notice }), player_ids);
}

async function seat(evening_id, player_ids) {
  for (const player_id of player_ids) await call("sign_ups/add", { evening_id, player_id });
  await timed("proposals/propose", { evening_id });
  const { version } = await call("proposals/current", { evening_id });
  await timed("proposals/confirm", { evening_id, version });
  return (await timed("schedule/one", { id: evening_id })).chart;
}

// A sheet needs an evening that has begun, so these start a few seconds from now, and it waits.
async function begun_evenings(count) {
  const ids = [];
  let starts = 0;
  while (ids.length < count) {
    starts = Math.max(starts + 1_000, Date.now() + 10_000);
    const [date, time] = new Date(starts).toISOString().slice(0, 19).split("T");
    ids.push(await call("evenings/post", { notice: { date, time, venue: "Town hall", table_limit: tables, note: "" } }));
  }
  await sleep(starts - Date.now() + 100);
  return ids;
}

// Every line has the highest figures, which give 9,999 + 30 × 3 × 99.
const top_result = 18_909;

async function score_evening(evening_id) {
  for (const { number, state, players } of await call("sheets/of_evening", { evening_id })) {
    const entries = players.map(({ id }) => ({ player_id: id, points: 9_999, won: 99, lost: 99 }));
    await (number === tables ? timed : call)("sheets/save", { evening_id, number, seen: state, entries });
  }
  const sheets = await timed("sheets/of_evening", { evening_id });
  assert.deepEqual(sheets.flatMap(sheet => sheet.lines.map(line => line.result)), Array(4 * tables).fill(top_result));
}

async function link_and_unlink(name, id) {
  const schedule = async () => Promise.all((await call("schedule/coming", {})).map(async ({ id }) => {
    const { sign_ups, chart } = await call("schedule/one", { id });
    return { sign_ups, chart };
  }));

  const before = await schedule();
  await timed("players/let_in", { account_id: (await call("account/me", {})).id, name });
  const begun = (await timed("schedule/coming", {})).filter(it => it.timing === "under_way");
  assert.equal((await timed("schedule/next", {})).id, begun.at(-1).id);
  assert.equal((await timed("players/roster", {})).players.find(it => it.id === id).role, "admin");
  await timed("players/unlink", { id, seen: [admin.email, "admin"] });
  assert.equal(await call("schedule/next", {}), null);
  assert.deepEqual(await schedule(), before);
}

// The last table's first chair is given up by its player, and then by each of the three who wait.
async function drop_out(evening_id) {
  const ids = seats => seats.map(seat => seat.player_id);
  const chart = async () => (await call("schedule/one", { id: evening_id })).chart;
  const before = await chart();
  const expected = before.tables.map(table => ids(table.seats));
  for (const next of [...ids(before.waiting), undefined]) {
    const player_id = expected.at(-1).shift();
    if (next) expected.at(-1).unshift(next);
    await timed("sign_ups/vacancy", { evening_id, player_id });
    await timed("sign_ups/withdraw", { evening_id, player_id });
    assert.deepEqual((await chart()).tables.map(table => ids(table.seats)), expected);
  }

  // Retiring this one passes on a chair at the other evenings, and lapses this one.
  await timed("players/set_active", { id: expected.at(-1)[0], is_active: false });
  assert.ok(!(await chart()));
}

try {
  await wait_until_ready();
  await call("account/sign_in", admin);
  const details = { name: "Open", first_day: in_days(0), last_day: in_days(99), required_evenings: weeks, time_zone: "UTC" };
  const season_id = await call("seasons/add", { details });
  const player_ids = [];
  for (let number = 0; number < sign_ups; number++) {
    player_ids.push(await call("players/add", { name: `Player ${number}` }));
  }

  for (let week = 1; week <= weeks; week++) {
    const chart = await seat_evening(in_days(7 * week), player_ids);
    assert.deepEqual(chart.tables.map(table => table.seats.length), Array(tables).fill(4));
    assert.deepEqual(chart.tables.flatMap(table => table.repeats), []);
    assert.equal(chart.waiting.length, 3);
  }

  // Three have waited each week, and nobody twice.
  const rows = await timed("standings/of_season", { season_id });
  assert.equal(rows.filter(row => row.standing.times_waited === 1).length, 3 * weeks);

  for (const evening_id of await begun_evenings(weeks + 1)) {
    await seat(evening_id, player_ids);
    assert.deepEqual((await timed("sheets/outstanding", {})).map(row => row.missing), [tables]);
    await score_evening(evening_id);
  }

  const ranking = await timed("rankings/of_season", { season_id });
  assert.deepEqual(ranking.map(row => [row.place, row.total]), Array(sign_ups).fill([1, weeks * top_result]));
  const results = await timed("rankings/results", { season_id, player_id: player_ids[0] });
  assert.deepEqual(results.map(row => row.is_dropped), [...Array(weeks).fill(false), true]);

  await link_and_unlink("Player 0", player_ids[0]);

  const coming = async () => (await call("schedule/coming", {})).filter(it => it.timing === "coming");
  await drop_out((await coming())[0].id);
  assert.deepEqual((await coming()).map(it => it.status), ["open", ...Array(weeks - 1).fill("seated")]);
} finally {
  const has_stopped = new Promise(resolve => server.once("close", resolve));
  if (server.kill()) await has_stopped;
  rmSync(folder, { recursive: true });
}
