#!/usr/bin/env node
// Has four desks fill a day for 20 stylists with visits of three parts for "Anyone", through the built
// server. The salon never shuts, which gives the most starts. Offers have to come within a second.
const assert = require("node:assert");
const { call, post, setUp, withServer } = require("./support/desk.js");

const [stylistCount, chairs, date] = [20, 12, "2099-03-02"];
let slowestMs = 0;

async function timedOffers(route, body, part = "any_time") {
  const began = performance.now();
  const { best_first } = await call(route, { ...body, wish: { stylist_ids: [], date, part } });
  slowestMs = Math.max(slowestMs, performance.now() - began);
  return best_first;
}

// Books until nothing fits, and returns the first id of each visit that was accepted.
async function runDesk(seen) {
  const accepted = [];
  for (;;) {
    const [best] = await timedOffers("offers/for_treatment", { ids: seen.map(listed => listed.id) });
    if (!best) return accepted;

    const slots = best.parts.map(part => part.slot);
    const reply = await post("booking/book", { seen, slots, client: { first_visit: { name: crypto.randomUUID() } }, note: "" });
    if (reply.ok) accepted.push(await reply.json());
    else assert.match(await reply.text(), /no longer fits/);
  }
}

function checkVisits(columns, count) {
  const visits = Map.groupBy(columns.flatMap(column => column.cards), card => card.client);
  assert.equal(visits.size, count);
  const seated = Array(1440).fill(0);
  const end = card => card.treatment.stages.reduce((minute, stage) => minute + stage.minutes, card.start);
  for (const parts of visits.values()) {
    parts.sort((first, second) => first.start - second.start);
    assert.equal(parts.length, 3);
    for (const i of [1, 2]) assert([0, 5, 10, 15].includes(parts[i].start - end(parts[i - 1])));
    for (let minute = parts[0].start; minute < end(parts[2]); minute++) seated[minute]++;
  }

  assert.equal(Math.max(...seated), chairs);
}

withServer(async () => {
  const treatments = [[7, 23, 5, 31, 4, 19, 6, 21, 8, 25, 9, 3], [30, 45, 45], [17], [1]];
  await setUp({ chairs, treatments, stylistCount, hours: { from: "00:00", to: "23:59" } });
  const menu = await call("treatments/list");
  const [long, color, cut, shortest] = [12, 3, 17, 1].map(size => {
    return menu.find(({ treatment: { stages } }) => (stages.length > 1 ? stages.length : stages[0].minutes) === size);
  });

  const most = await timedOffers("offers/for_treatment", { ids: Array(3).fill(shortest.id) });
  assert.equal(most.length, 289);
  const [afternoon] = await timedOffers("offers/for_treatment", { ids: Array(3).fill(shortest.id) }, "afternoon");
  assert.equal(afternoon.parts[0].slot.start, 12 * 60);

  const wishes = [[long, color, cut], [color, cut, cut], [cut, long, cut], [cut, cut, color]];
  const accepted = (await Promise.all(wishes.map(runDesk))).flat();
  await timedOffers("offers/for_move", { id: accepted[0] });
  checkVisits((await call("days/plan", { date })).columns, accepted.length);
  console.log(`${accepted.length} visits were booked, and the slowest offers took ${Math.round(slowestMs)} ms.`);
  assert(slowestMs < 1000);
});
