#!/usr/bin/env node
// Books a salon for a whole year through the built server, and then has every stylist leave. The Day
// screen's calls and the rebooking list have to stay quick and right. STYLISTS sets a larger size.
const assert = require("node:assert");
const { call, setUp, withServer } = require("./support/desk.js");

const stylistCount = Number(process.env.STYLISTS ?? 4);
const starts = [8, 9, 10, 11, 12, 13, 14, 15].map(hour => hour * 60);
const dates = Array.from({ length: 365 }, (_, day) => new Date(Date.UTC(2099, 0, 1 + day)).toISOString().slice(0, 10));
const slowestAllowedMs = 1000;

async function timed(route, body) {
  const began = performance.now();
  const reply = await call(route, body);
  const ms = Math.round(performance.now() - began);
  console.log(`${route} took ${ms} ms.`);
  assert(ms < slowestAllowedMs);
  return reply;
}

async function bookYear(team) {
  const [seen] = await call("treatments/list");
  const left = [...dates];
  await Promise.all([1, 2, 3, 4].map(async () => {
    for (let date; (date = left.pop()); ) {
      for (const slot of team.flatMap(({ id }) => starts.map(start => ({ date, stylist_id: id, start })))) {
        await call("booking/book", { seen: [seen], slots: [slot], client: { first_visit: { name: "Client" } }, note: "" });
      }
    }
  }));
}

withServer(async () => {
  await setUp({ chairs: stylistCount, treatments: [Array(12).fill(5)], stylistCount, hours: { from: "08:00", to: "16:00" } });
  const team = await call("stylists/list");
  await bookYear(team);
  assert.equal(await timed("rebooking/total", { stylist_id: null }), 0);

  for (const { id, stylist } of team) {
    await call("stylists/update", { id, change: { was: stylist, now: { ...stylist, takes_bookings: false } } });
  }

  const each = dates.length * starts.length;
  console.log(`${each * stylistCount} appointments now need rebooking.`);
  assert.equal(await timed("rebooking/total", { stylist_id: team[0].id }), each);
  assert.equal(await timed("rebooking/total", { stylist_id: null }), each * stylistCount);
  const { columns } = await timed("days/plan", { date: dates[0] });
  const { client_id: id } = await timed("appointments/one", { id: columns[0].cards[0].id });
  const overlaps = await timed("clients/overlapping", { id, date: dates[0], span: { from: 0, to: 1440 }, moved_id: null });
  assert.equal(overlaps.length, 1);

  const page_size = 1000;
  const { rows, total } = await timed("rebooking/list", { query: { page: Math.ceil((each * stylistCount) / page_size), page_size } });
  assert.equal(total, each * stylistCount);
  assert.deepEqual(rows.at(-1).placement.slot, { date: dates.at(-1), stylist_id: team.at(-1).id, start: starts.at(-1) });
});
