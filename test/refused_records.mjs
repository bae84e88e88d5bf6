#!/usr/bin/env node
// A page test can't make the browser refuse to open its records.
import assert from "node:assert/strict";
import { run_tests } from "./support/chromium.mjs";

const notice = "This browser won't let the page read your dreams just now.";

function refuse_to_open() {
  IDBFactory.prototype.open = () => { throw new DOMException("Refused", "SecurityError"); };
}

async function earn_two_dreams(tab) {
  await tab.visit("/");
  await tab.say("BH DT HN IE PE");
  await tab.expect_records(1);
  await tab.visit("/?night=GUILT");
  await tab.say("GQ");
  await tab.expect_records(2);
}

await run_tests({
  async "the page says that it can't read the dreams, and has them again once it can"(tab) {
    await earn_two_dreams(tab);
    await tab.visit("/", refuse_to_open);
    await tab.expect(".toast", notice, 4);
    await tab.click("Dreams");
    await tab.expect("dialog .contents p", notice);

    await tab.visit("/");
    await tab.click("Dreams");
    await tab.expect("dialog .contents p", "2 dreams so far, 1 from a deep sleep.");
    assert.equal(await tab.text(".toast"), "");
  },
});
