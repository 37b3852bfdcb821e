#!/usr/bin/env node
// Has four desks fill a large salon's day at once, through the built server, by booking what it
// offers. Then it checks the day minute by minute, and that no call was slow.
const assert = require("node:assert");
const { call, post, setUp, slowestCallMs, withServer } = require("./support/desk.js");

const [stylistCount, chairs, date] = [20, 30, "2099-03-02"];
const slowestAllowedMs = 5000;

// Books until nothing fits, and returns how many of its bookings were accepted.
async function runDesk() {
  const menu = await call("treatments/list");
  let accepted = 0;
  while (menu.length > 0) {
    const seen = menu.shift();
    const [best] = (await call("offers/for_treatment", { ids: [seen.id], wish: { stylist_ids: [], date } })).best_first;
    if (!best) continue;

    const reply = await post("booking/book", { seen: [seen], slots: [best.parts[0].slot], client: { first_visit: { name: "Client" } }, note: "" });
    if (reply.ok) accepted++;
    else assert.match(await reply.text(), /Choose another time/);
    menu.push(seen);
  }

  return accepted;
}

function checkByTheMinute(columns) {
  const seated = Array(1440).fill(0);
  for (const column of columns) {
    const needed = Array(1440).fill(0);
    for (const card of column.cards) {
      const kinds = card.treatment.stages.flatMap(stage => Array(stage.minutes).fill(stage.kind));
      kinds.forEach((kind, offset) => {
        seated[card.start + offset]++;
        if (kind === "working") needed[card.start + offset]++;
      });
    }

    assert(Math.max(...needed) <= 1, `${column.name} is needed twice`);
  }

  assert.equal(Math.max(...seated), chairs);
}

withServer(async () => {
  const treatments = [[7, 23, 5, 31, 4, 19, 6, 21, 8, 25, 9, 3], [30, 45, 45], [17]];
  await setUp({ chairs, treatments, stylistCount, hours: { from: "08:00", to: "20:00" } });
  const accepted = (await Promise.all([1, 2, 3, 4].map(runDesk))).reduce((sum, count) => sum + count);
  const { columns } = await call("days/plan", { date });
  assert.equal(columns.flatMap(column => column.cards).length, accepted);
  checkByTheMinute(columns);
  console.log(`${accepted} appointments were booked, and the slowest call took ${Math.round(slowestCallMs())} ms.`);
  assert(slowestCallMs() < slowestAllowedMs);
});
