// Times the page's answers, each of which has to come within a quarter of a second.
import assert from "node:assert/strict";

const limitMs = 250;

// `meter` names one of Chromium's measures of processor time, which a busy machine doesn't add to.
export async function startTiming(page, meter) {
  await page.send("Performance.enable", { timeDomain: "threadTicks" });
  const times = [];

  async function busyMs() {
    const { metrics } = await page.send("Performance.getMetrics");
    return 1000 * metrics.find(({ name }) => name === meter).value;
  }

  async function time(label, steps) {
    const before = await busyMs();
    await steps();
    times.push({ label, ms: Math.round((await busyMs()) - before) });
  }

  function assertAllInTime(noun) {
    assert.deepEqual(times.filter(({ ms }) => ms > limitMs), []);
    const slowest = Math.max(...times.map(({ ms }) => ms));
    console.log(`The slowest of ${times.length} ${noun} took ${slowest} ms.`);
  }

  return { time, assertAllInTime };
}
