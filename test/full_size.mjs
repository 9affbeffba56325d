#!/usr/bin/env node
// Enters the largest weekend that's allowed into the built server, checks that one more of each
// thing is refused, reads a reader's and an escort's itinerary from it, updates some events, and
// tells every guest of a surprise. Then times saves with the longest lists.
import assert from "node:assert/strict";
import { spawn } from "node:child_process";
import { setTimeout as sleep } from "node:timers/promises";

const { PROGRAM, URL: base } = process.env;
const account = { email: "ann@example.com", password: "a-long-password" };
let cookie = "";

async function call(name, args) {
  const reply = await fetch(`${base}/_calls/${name}`, {
    method: "POST",
    headers: {
      "content-type": "application/json",
      "idempotency-key": crypto.randomUUID(),
      origin: base,
      cookie,
    },
    body: JSON.stringify(args),
  });
  cookie ||= reply.headers.getSetCookie().map((line) => line.split(";")[0]).join("; ");
  const text = await reply.text();
  if (!reply.ok) throw new Error(`${name}: ${reply.status} ${text}`);
  return text && JSON.parse(text);
}

async function waitForServer() {
  for (let tries = 0; tries < 300; tries++) {
    if (await fetch(`${base}/healthz`).then((reply) => reply.ok, () => false)) return;
    await sleep(100);
  }
  throw new Error("The server didn't start.");
}

async function fillTo(limit, add) {
  const ids = [];
  for (let n = 0; n < limit; n++) ids.push(await add(n));
  await assert.rejects(add(limit), new RegExp(`up to ${limit} `));
  return ids;
}

function listing(title, place, n) {
  const hour = String(n % 24).padStart(2, "0");
  const day = `2027-06-${10 + Math.floor(n / 24)}`;
  const when = { day, starts: `${hour}:00`, ends: `${hour}:45` };
  return { title, place, when, note: "x".repeat(1000), bring: ["Coat"] };
}

async function enterWeekend() {
  const heading = { title: "A big one", wedding_day: "2027-06-12" };
  const id = await call("weekends/start", { heading });
  const places = await fillTo(30, (n) => call("places/add", { id, venue: { name: `Place ${n}` } }));
  for (const from of places) {
    for (const to of places.filter((other) => other > from)) {
      await call("places/set_travel", { id, from, to, change: { now: 10 } });
    }
  }

  const [reader, ...guests] = await fillTo(250, (n) => {
    const email = n === 0 ? account.email : `guest${n}@example.com`;
    return call("guests/add", { id, contact: { name: `Guest ${n}`, email } });
  });
  await fillTo(100, (n) => {
    const place = places[n % places.length];
    const covers = [{ id: 1, readers: [reader], story: listing(`Cover ${n}`, place, n) }];
    const real = listing(`Secret ${n}`, place, n);
    return call("events/add", { id, details: { real, guests, covers } });
  });
  for (const seen of (await call("weekends/get", { id })).events) {
    await call("events/set_stage", { id, seen, stage: "published" });
  }
  return id;
}

// Gives every event six covers, each with an escort, and shares out the other guests as readers.
async function escortEveryone(id) {
  const { guests, events } = await call("weekends/get", { id });
  const ids = guests.map((guest) => guest.id);
  const [escorts, readers] = [ids.slice(-6), ids.slice(0, -6)];
  for (const { id: event_id, details } of events) {
    const covers = escorts.map((guest, n) => ({
      id: n,
      readers: readers.filter((_, at) => at % 6 === n),
      story: details.covers[0].story,
      escort: { guest, meets: n % 2 ? "at_start" : "at_set_off" },
    }));
    const change = { was: details, now: { real: details.real, guests: escorts, covers } };
    await call("events/update", { id, event_id, change });
  }

  const { entries } = await call("itineraries/preview", { id, guest_id: escorts[0] });
  assert.deepEqual(
    entries.map(({ step, title }) => (step ? `${step.readers.length} from ${step.expected}` : title)),
    events.flatMap((_, n) => [`41 from Cover ${n}`, `Secret ${n}`]),
  );
}

// Changes the stories of ten events, and then the events themselves.
async function updateSome(id) {
  const { guests, events } = await call("weekends/get", { id });
  const [reader, escort] = [guests[0].id, guests.at(-1).id];
  async function timesFor(guest_id) {
    const { entries } = await call("itineraries/preview", { id, guest_id });
    return entries.filter((entry) => entry.updated).map((entry) => Date.parse(entry.updated));
  }
  async function changeAll(edit) {
    const began = Date.now();
    for (const event of events.slice(0, 10)) {
      const change = { was: event.details, now: structuredClone(event.details) };
      edit(change.now);
      event.details = await call("events/update", { id, event_id: event.id, change });
    }
    const ended = Date.now();
    return (at) => began <= at && at <= ended;
  }

  const withStories = await changeAll(({ covers }) => {
    for (const { story } of covers) story.note = "y".repeat(1000);
  });
  assert.deepEqual(await timesFor(escort), []);
  const before = await timesFor(reader);
  assert.deepEqual(before.map(withStories), Array(10).fill(true));

  const withEvents = await changeAll(({ real }) => (real.note = "y".repeat(1000)));
  assert.deepEqual((await timesFor(escort)).map(withEvents), Array(10).fill(true));
  assert.deepEqual(await timesFor(reader), before);
}

// Keeps every event from all 250 guests and 500 long addresses, and then tells everyone of one.
async function tellEveryone(id) {
  const { guests, events } = await call("weekends/get", { id });
  const everyone = guests.map((guest) => guest.id);
  const hidden = ({ real, covers }) => ({
    real,
    guests: [],
    covers: [{ id: 1, readers: everyone, story: covers[0].story }],
  });
  for (const { id: event_id, details } of events) {
    await call("events/update", { id, event_id, change: { was: details, now: hidden(details) } });
  }

  const address = (n) => `${n}@${`${"x".repeat(60)}.`.repeat(4)}com`;
  async function readdress(guest, email) {
    const change = { was: guest.contact, now: { ...guest.contact, email } };
    guest.contact = await call("guests/update", { id, guest_id: guest.id, change });
  }
  for (const guest of guests) await readdress(guest, address(guest.id));
  await assert.rejects(readdress(guests[0], "one-more@example.com"), /up to 500 /);

  const { id: event_id, details } = events[0];
  const change = { was: hidden(details), now: { real: details.real, guests: everyone, covers: [] } };
  const tell = (agreed) => call("events/update", { id, event_id, change, agreed });
  const tellings = everyone.map((guest) => ({ event: event_id, guest, address: address(guest) }));
  await assert.rejects(tell(tellings.slice(1)), /would_tell/);
  await tell(tellings);
}

// The quickest of a few small saves, in a weekend where each event has six covers.
async function timeToSave(events, things) {
  const id = await call("weekends/start", { heading: { title: "Lists", wedding_day: "2027-06-12" } });
  const place = await call("places/add", { id, venue: { name: "Inn" } });
  const addGuest = (name) => call("guests/add", { id, contact: { name } });
  const bring = Array.from({ length: things }, (_, n) => "Ệ".repeat(58) + n);
  const real = { ...listing("Secret", place, 0), note: "", bring };
  const story = { ...real, bring: bring.map((thing) => thing.toLowerCase()) };
  const covers = [];
  for (let n = 0; n < 6; n++) covers.push({ id: n, readers: [await addGuest(`Reader ${n}`)], story });
  for (let n = 0; n < events; n++) await call("events/add", { id, details: { real, covers } });

  let quickest = Infinity;
  for (let n = 0; n < 9; n++) {
    const began = performance.now();
    await addGuest(`Guest ${n}`);
    quickest = Math.min(quickest, performance.now() - began);
  }
  return Math.ceil(quickest);
}

const env = { ...process.env, ADMIN_EMAIL: account.email, ADMIN_PASSWORD: account.password };
const server = spawn(PROGRAM, { env, stdio: "ignore", timeout: 300_000 });
try {
  await waitForServer();
  await call("account/sign_in", account);
  const id = await enterWeekend();
  const { entries } = await call("itineraries/mine", { id });
  const covers = Array.from({ length: 100 }, (_, n) => `Cover ${n}`);
  assert.deepEqual(entries.map((entry) => entry.title), covers);
  await escortEveryone(id);
  await updateSome(id);
  await tellEveryone(id);

  // Everyone's saves wait for this one, so the same things mustn't cost more in longer lists.
  const [short, long] = [await timeToSave(50, 2), await timeToSave(5, 20)];
  assert(long < 3 * short, `A save takes ${long} ms with long lists, and ${short} ms with short.`);
} finally {
  server.kill();
}
