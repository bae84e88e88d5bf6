#!/usr/bin/env node
// A page test can't make the browser refuse to open its records.
import assert from "node:assert/strict";
import { run_tests } from "./support/chromium.mjs";

const notice = "This browser won't let the page read your dreams just now.";

// Each of these runs in the page, and holds until `window.is_allowed` is set.
const refusals = {
  "it throws as the records are opened": () => {
    const open = IDBFactory.prototype.open;
    IDBFactory.prototype.open = function (...args) {
      if (!window.is_allowed) throw new DOMException("Refused", "SecurityError");
      return open.apply(this, args);
    };
  },
  "opening them fails later": () => {
    const open = IDBFactory.prototype.open;
    IDBFactory.prototype.open = function (name, version) {
      if (window.is_allowed) return open.call(this, name, version);
      const request = open.call(this, "refused");
      request.addEventListener("upgradeneeded", (event) => {
        event.stopImmediatePropagation();
        request.transaction.abort();
      });

      return request;
    };
  },
  "they open, but can't be used": () => {
    const transaction = IDBDatabase.prototype.transaction;
    IDBDatabase.prototype.transaction = function (...args) {
      if (!window.is_allowed) throw new DOMException("Refused", "UnknownError");
      return transaction.apply(this, args);
    };
  },
  "it has no IndexedDB": () => {
    const real = indexedDB;
    Object.defineProperty(window, "indexedDB", { get: () => window.is_allowed ? real : undefined });
  },
};

async function earn_two_dreams(tab) {
  await tab.visit("/");
  await tab.say("BH DT HN IE PE");
  await tab.expect_records(1);
  await tab.visit("/?night=GUILT");
  await tab.say("GQ");
  await tab.expect_records(2);
}

async function expect_dreams(tab, text) {
  await tab.click("Dreams");
  await tab.expect("dialog .contents p", text, 10);
  await tab.click("Close");
}

const tests = {
  async "Dreams doesn't say that there are none before the browser has answered"(tab) {
    await earn_two_dreams(tab);
    await tab.visit("/", () => { IDBFactory.prototype.open = () => new EventTarget(); }, "nav");
    await expect_dreams(tab, "");
  },
};

// One deep dream, of BILLS by B→H.
const old_diary = `{"entries":[{"worries":[[66,73,76,76,83]],"solution":[{"from":66,"to":72}],"mutters":[{"from":66,"to":72}]}]}`;

for (const [how, refuse] of Object.entries(refusals)) {
  tests[`an old diary is still read, or called damaged, below that notice, if ${how}`] = async (tab) => {
    await tab.visit("/");
    for (const [diary, below] of [
      [old_diary, "1 dream so far, 1 from a deep sleep."],
      ["not a diary", "Some of your saved dreams can't be read."],
    ]) {
      await tab.run((it) => localStorage.setItem("worries-at-the-bedside.diary", it), diary);
      await tab.visit("/", refuse);
      await tab.expect(".toast", `${notice}×`, 4);
      await expect_dreams(tab, `${notice} | ${below}`);
    }
  };

  tests[`the page says that it can't read the dreams, if ${how}`] = async (tab) => {
    await earn_two_dreams(tab);
    await tab.visit("/", refuse);
    await tab.expect(".toast", `${notice}×`, 4);
    await expect_dreams(tab, notice);

    await tab.visit("/");
    await expect_dreams(tab, "2 dreams so far, 1 from a deep sleep.");
    assert.equal(await tab.text(".toast"), "");
  };

  tests[`the game goes on, and a new dream never passes for the only one, if ${how}`] = async (tab, other) => {
    await earn_two_dreams(tab);
    await tab.visit("/?night=2", refuse);
    await tab.say("TK KE");
    await tab.expect("[role=alert]", /couldn't be saved/, 10);
    await expect_dreams(tab, `${notice} | 1 dream so far, 1 from a deep sleep.`);

    await tab.run(() => { window.is_allowed = true; });
    await tab.click("Start over");
    await tab.say("TK KE");
    await tab.expect_records(4);
    await expect_dreams(tab, `${notice} | 1 dream so far, 1 from a deep sleep.`);

    // The page reads the records again when another tab saves one.
    await other.visit("/?night=3");
    await other.say("EU MP OS");
    await expect_dreams(tab, "4 dreams so far, 3 from a deep sleep.");
  };
}

await run_tests(tests);
