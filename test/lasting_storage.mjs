#!/usr/bin/env node
// A page test has a fake in place of the code that asks the browser for lasting storage.
import assert from "node:assert/strict";
import { run_tests } from "./support/chromium.mjs";

// This runs in the page.
function count_and_refuse() {
  window.times_asked = 0;
  StorageManager.prototype.persist = async () => { window.times_asked += 1; return false; };
}

const times_asked = (tab) => tab.run(() => window.times_asked);

async function clear_night_2(tab) {
  await tab.say("TK KE");
  await tab.click("Fall asleep");
  await tab.expect(".figment", "LAKE | EASE");
}

const tests = {
  async "the browser is asked at the first win of a visit, and not at the second"(tab) {
    await tab.visit("/?night=2", count_and_refuse);
    assert.equal(await times_asked(tab), 0);
    await clear_night_2(tab);
    assert.equal(await times_asked(tab), 1);
    assert.equal(await tab.text(".toast"), "");

    await tab.click("Dream it differently");
    await clear_night_2(tab);
    assert.equal(await times_asked(tab), 1);

    await tab.expect_records(2);
    await tab.visit("/");
    await tab.click("Dreams");
    await tab.expect(".gallery .figment", "LAKE | EASE");
  },
};

// Each of these runs in the page.
const browsers = {
  "answers for itself": () => {},
  "agrees": () => { StorageManager.prototype.persist = async () => true; },
  "never answers": () => { StorageManager.prototype.persist = () => new Promise(() => {}); },
  "fails": () => { StorageManager.prototype.persist = async () => { throw TypeError("No"); }; },
  "throws": () => { StorageManager.prototype.persist = () => { throw TypeError("No"); }; },
  "has no such call": () => { delete StorageManager.prototype.persist; },
  "has no storage manager": () => { delete Navigator.prototype.storage; },
  "has a blank one": () => { Object.defineProperty(navigator, "storage", { value: undefined }); },
  "won't give it out": () => {
    Object.defineProperty(navigator, "storage", { get() { throw new DOMException("No", "SecurityError"); } });
  },
};

for (const [how, prepare] of Object.entries(browsers)) {
  tests[`a win is saved and shown, with nothing more said, if the browser ${how}`] = async (tab) => {
    await tab.visit("/?night=2", prepare);
    await clear_night_2(tab);
    await tab.expect_records(1);
    assert.equal(await tab.text(".toast, [role=alert]:not(:empty)"), "");

    // The compiler can't check that asking writes no text. The one key that's there is Stet's own.
    const keys = await tab.run(() => [localStorage, sessionStorage].flatMap(Object.keys));
    assert.deepEqual(keys.filter((key) => !key.startsWith("stet:newest build")), []);
  };
}

await run_tests(tests);
