#!/usr/bin/env node
// Plays each source alone through the real speaker, and measures the sound that comes out.
import assert from "node:assert/strict"
import { execFileSync } from "node:child_process"
import { cpSync, mkdtempSync, rmSync, writeFileSync } from "node:fs"
import { tmpdir } from "node:os"
import { join } from "node:path"
import { record } from "./support/chromium.mjs"

// No night is sure to play every sound, let alone one at a time. But Stet builds only the page in
// app.stet, so this builds a copy of the project whose page is the sound check.
function buildSoundCheck(copy) {
  const project = join(import.meta.dirname, "../..")
  const paths = ["package.stet", "site/index.html", "site/style.css", "site/src", "site/test"]
  for (const path of paths) cpSync(join(project, path), join(copy, path), { recursive: true })

  writeFileSync(join(copy, "site/src/app.stet"), `
import ../test/support/sound_check { SoundCheck }
import ./audio/speaker { BrowserSpeaker, Speaker }

with Speaker = BrowserSpeaker {}

view Page() { <SoundCheck/> }
`)
  execFileSync("stet", ["build"], { cwd: copy, stdio: "pipe" })
  return join(copy, "site/tmp/site")
}

async function playEverySound(recorder) {
  // The limiter holds back whatever comes in its first moments.
  await recorder.click("Switch on")
  await recorder.wait(1000)

  const takes = []
  for (const button of [...document.querySelectorAll("button")].slice(1)) {
    takes.push({ label: button.textContent, ...button.dataset, at: recorder.now() })
    await recorder.click(button.textContent)
    await recorder.wait(3000, 3000)
  }

  await recorder.stop()
  return takes.map(({ at, ...take }) => {
    // The ranges meet at middle C and two octaves above it, as in tune.tests.
    const [low, middle, high] = recorder.energies(at, [0, 261.6, 1046.5, Infinity])
    const hertz = pitch => 440 * 2 ** ((pitch - 69) / 12)
    const quarterTones = [-0.5, 0.5].map(offset => hertz(Number(take.pitch ?? 69) + offset))
    const [, inTune] = recorder.energies(at, [0, ...quarterTones, Infinity])
    return {
      ...take,
      energy: low + middle + high,
      energies: { low, middle, high, inTune },
      peak: recorder.peak(at, at + 3000),
      peakInStep: recorder.peak(at, at + 360),
      peakAtEnd: recorder.peak(at + 2900, at + 3000),
    }
  })
}

const copy = mkdtempSync(join(tmpdir(), "almost-asleep-"))
let takes
try {
  takes = await record(buildSoundCheck(copy), 550, playEverySound)
} finally {
  rmSync(copy, { recursive: true })
}

const faults = []
function check(holds, take, fault) {
  if (!holds) faults.push(`${take.label}: ${fault}`)
}

const everything = takes.pop()
const sources = new Set(takes.map(take => take.source))
assert.deepEqual([sources.size, takes.length], [18, 180])

for (const take of takes) {
  const percent = part => Math.floor(100 * take.energies[part] / take.energy)

  // The player hears whatever she does, in the same step.
  check(take.peakInStep > 0.005, take, `it's too quiet in its step, at ${take.peakInStep}`)
  check(take.peak <= 1, take, `it clips, at ${take.peak}`)
  check(take.peakAtEnd < take.peak / 100, take, "it hasn't died away after three seconds")

  // It sounds as if it's in the range where it masks.
  check(percent(take.range) >= 50, take, `only ${percent(take.range)}% of it is ${take.range}`)

  // A new hum is a wash of noise over its range, and not one pure note.
  if (take.kind === "hum" && take.label.includes("sudden")) {
    check(percent("inTune") < 50, take, `${percent("inTune")}% of it is one note`)
  }

  // A rhythm that she knows is a note of the lullaby, and the player can hear which ones she knows.
  if (take.kind === "rhythm" && take.label.includes("familiar")) {
    const sudden = takes.find(other => other.label === take.label.replace("familiar", "sudden"))
    const isSweeter = take.energies.inTune / take.energy > sudden.energies.inTune / sudden.energy
    check(percent("inTune") >= 50, take, `only ${percent("inTune")}% of it is in tune`)
    check(isSweeter, take, "it's no sweeter than a sudden one")
  }

  // She never gets to know a visitor, so even a sudden call is a note of the lullaby.
  if (take.kind === "visitor") {
    check(percent("inTune") >= 40, take, `only ${percent("inTune")}% of it is in tune`)
  }
}

// What's louder to her is louder to the player. The limiter flattens the loudest sounds, so a crash
// is compared with 30 and not with 70.
for (const source of sources) {
  for (const manner of ["sudden", "familiar"]) {
    const name = `${source}, ${manner}, lowest`
    const at = loudness => takes.find(take => take.label === `${name}, ${loudness}`)
    for (const [soft, loud] of [[10, 30], [30, 70], [30, 100]]) {
      check(at(loud).energy > 2 * at(soft).energy, at(loud), `it's hardly louder than at ${soft}`)
    }
  }
}

// A crowded step is no quieter, in any range, than any one of its sounds alone.
for (const take of takes.filter(take => take.label.endsWith("sudden, lowest, 30"))) {
  const isHeard = everything.energies[take.range] > take.energies[take.range]
  check(isHeard, everything, `its ${take.range} range is quieter than the ${take.source} alone`)
}

assert.deepEqual(faults, [])
