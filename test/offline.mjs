#!/usr/bin/env node
// A page test has no real worker, whose script could fail to be fetched.
import { run_tests } from "./support/chromium.mjs";

async function go_offline(tab) {
  await tab.send("Network.enable");
  await tab.send("Network.emulateNetworkConditions", { offline: true, latency: 0, downloadThroughput: -1, uploadThroughput: -1 });
}

await run_tests({
  async "with no worker, the page says that it couldn't check, and not that there's no way"(tab) {
    await tab.visit("/?night=1");
    await go_offline(tab);
    await tab.let_in("liars alert dates alter");
    await tab.expect("form p", "Those couldn't be checked. Check your connection, and try again.");

    await tab.run(() => document.querySelector("dialog a[href='?night=10']").click());
    await tab.expect(".eyebrow", "Night 10 of 14");
    await tab.pin("SHAME", "SHIPS");
    await tab.pin("LIES", "WISH");
    await tab.expect(".pin-count", "Your pins couldn't be counted. Are you offline?");
  },
});
