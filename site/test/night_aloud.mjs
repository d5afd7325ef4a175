#!/usr/bin/env node
// Plays the built page, and checks the sound that comes out of it.
import assert from "node:assert/strict"
import { record } from "./support/chromium.mjs"

const heard = await record(process.env.SITE, 40, async recorder => {
  const spans = {}
  async function listen(name, ms, frameMs) {
    const from = recorder.now()
    await recorder.wait(ms, frameMs)
    spans[name] = [from, recorder.now()]
  }

  // A sound and its echo are over within this time.
  const ringOut = () => recorder.wait(4800)

  // These frames fall at a different point in each step, and the ticks have to keep time anyway.
  await recorder.click("Put out the light")
  await listen("first bar", 2400, 35)

  await recorder.click("Mute")
  await recorder.wait(2400)
  await listen("muted", 1200)
  await recorder.click("Mute")
  await listen("unmuted", 1200)

  await recorder.click("Pause")
  await ringOut()
  await listen("paused", 1200)
  await recorder.click("Carry on")
  await listen("resumed", 1200)

  const time = () => document.querySelector(".time").textContent
  const times = [time()]
  recorder.suspend()
  await ringOut()
  await listen("suspended", 1200)
  times.push(time())
  await recorder.click("Carry on")
  await listen("back from a call", 1200)

  await recorder.stop()
  const peaks = Object.entries(spans).map(([name, span]) => [name, recorder.peak(...span)])
  const firstBar = Array.from({ length: 2400 }, (_, ms) => recorder.peak(ms, ms + 1))
  return { peaks: Object.fromEntries(peaks), firstBar, times }
})

for (const name of ["first bar", "unmuted", "resumed", "back from a call"]) {
  assert.ok(heard.peaks[name] > 0.05, `${name}: it's too quiet, at ${heard.peaks[name]}`)
}

for (const name of ["muted", "paused", "suspended"]) {
  assert.ok(heard.peaks[name] < 0.001, `${name}: it isn't silent, at ${heard.peaks[name]}`)
}

assert.equal(heard.times[1], heard.times[0], "the night went on while its sound was suspended")

// The first bar is the clock alone, which ticks on every other step. A tick fades within 200 ms.
const ticks = []
for (const [ms, peak] of heard.firstBar.entries()) {
  if (peak > 0.02 && ms > (ticks.at(-1) ?? -Infinity) + 200) ticks.push(ms)
}

assert.equal(ticks.length, 4, `the ticks came at ${ticks} ms`)
assert.ok(ticks[0] < 150, `the first tick came ${ticks[0]} ms after the click`)
for (const [index, ms] of ticks.entries()) {
  assert.ok(Math.abs(ms - ticks[0] - 600 * index) <= 5, `the ticks came unevenly, at ${ticks} ms`)
}

// She's listening from the first tick, so that one has to be played however late the sound starts.
const firstTick = await record(process.env.SITE, 2, async recorder => {
  recorder.startSlowly(200)
  await recorder.click("Put out the light")
  await recorder.wait(600)
  await recorder.stop()
  return recorder.peak(200, 400)
})

assert.ok(firstTick > 0.05, "the first tick was lost while the sound started up")
