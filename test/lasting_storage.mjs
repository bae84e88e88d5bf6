#!/usr/bin/env node
// A page test can't see whether the browser is asked for lasting storage, or choose its answer.
import assert from "node:assert/strict";
import { run_tests } from "./support/chromium.mjs";

// This runs in the page.
function count_and_refuse() {
  window.times_asked = 0;
  StorageManager.prototype.persist = async () => { window.times_asked += 1; return false; };
}

const times_asked = (tab) => tab.run(() => window.times_asked);

async function clear_night_2(tab) {
  await tab.say("TK KE");
  await tab.click("Fall asleep");
  await tab.expect(".figment", "LAKE | EASE");
}

await run_tests({
  async "the browser is asked at the first win of a visit, and not at the second"(tab) {
    await tab.visit("/?night=2", count_and_refuse);
    assert.equal(await times_asked(tab), 0);
    await clear_night_2(tab);
    assert.equal(await times_asked(tab), 1);
    assert.equal(await tab.text(".toast"), "");

    await tab.click("Dream it differently");
    await clear_night_2(tab);
    assert.equal(await times_asked(tab), 1);

    await tab.expect_records(2);
    await tab.visit("/");
    await tab.click("Dreams");
    await tab.expect(".gallery .figment", "LAKE | EASE");
  },
});
