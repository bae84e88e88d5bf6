#!/usr/bin/env node
// Other tests count a search's effort. These time the built page, with its real workers.
import { run_tests } from "./support/chromium.mjs";

const too_many = "Your pins can't be reached with the mutters left.";

await run_tests({
  async "POPPY and POOLS are counted in two seconds, and the cat answers in ten"(tab) {
    await tab.visit("/?night=WORLD-COUGH-WORRY-COVID");
    await tab.pin("WORRY", "POPPY");
    await tab.pin("WORLD", "POOLS");
    await tab.expect(".pin-count", too_many, 2);
    await tab.click("Ask the cat");
    await tab.expect(".narration", "The cat sees no way to POOLS from here. Try another pin.", 10);
  },

  async "APPLE and GRASS are counted in two seconds"(tab) {
    await tab.visit("/?night=LEAKS-DOUBT-SHAME-CRASH");
    await tab.pin("SHAME", "APPLE");
    await tab.pin("CRASH", "GRASS");
    await tab.expect(".pin-count", too_many, 2);
  },

  async "words that share their letters are let in or refused in twenty seconds"(tab) {
    await tab.visit("/");
    await tab.let_in("liars alert dates alter");
    await tab.expect(".count", "10 mutters left", 20);
    await tab.visit("/");
    await tab.let_in("waste stare alert steal");
    await tab.expect(".count", "9 mutters left", 20);
    await tab.visit("/");
    await tab.let_in("later races alarm steal");
    await tab.expect("form p", "Those can't be cleared in nine mutters. Try leaving one out.", 20);
  },
});
