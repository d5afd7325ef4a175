#!/usr/bin/env node
// Plays the built page with the browser's forced colors on, and checks what can be seen.
import assert from "node:assert/strict"
import { visit } from "./support/chromium.mjs"
import {
  allThatIsDrawn, contrast, contrastOfShape, contrastOfWords, photograph, readable, shades, visible,
} from "./support/pixels.mjs"

// These are the pictures, what's faint or unseen on purpose, and the browser's own controls.
const exempt = `:is(.stage > svg, .picture, .gauge svg) *, .score li > svg > path, .step rect,
  .graph polygon, .visit, .lane svg, .reel, ul:empty, .sr-only, :disabled, input`

const faults = []

for (const scheme of ["dark", "light"]) {
  await visit(process.env.SITE, 200, async page => {
    const check = (what, found, least) => {
      if (!(found >= least)) faults.push(`${scheme}: ${what} has a contrast of ${found.toFixed(1)}`)
    }

    // Each step is painted, since a browser may leave some of the last step's colors behind.
    async function play(label, ms) {
      await page.run(async (recorder, [label, ms]) => {
        if (label) await recorder.click(label)
        await recorder.wait(ms, 100)
      }, [label, ms])
      await photograph(page)
    }

    async function checkAll(screen) {
      const { words, shapes } = await allThatIsDrawn(page, exempt)
      assert.ok(words.length > 10 && shapes.length > 0, `there's too little on ${screen}`)
      for (const part of words) check(`${screen}: ${part}`, await contrastOfWords(page, part), readable)
      for (const part of shapes) check(`${screen}: ${part}`, await contrastOfShape(page, part), visible)
    }

    await page.send("Emulation.setDeviceMetricsOverride", {
      width: 1000, height: 1100, deviceScaleFactor: 1, mobile: false,
    })
    await page.send("Emulation.setEmulatedMedia", {
      features: [
        { name: "forced-colors", value: "active" },
        { name: "prefers-color-scheme", value: scheme },
      ],
    })

    // This makes it the same night on every run.
    await page.run(() => {
      let seed = 1
      crypto.getRandomValues = array => {
        for (const index of array.keys()) array[index] = seed = seed * 48271 % 2147483647
        return array
      }
      document.querySelector("[role=switch]").click()
    })
    await play("First frost", 0)
    await play("A still night", 0)
    await checkAll("the first screen")

    // The ghost gets to the radiator on a pulse, while it's out of time and four notches loud.
    await play("Put out the light", 2600)
    await play("Radiator", 2400)
    check("the flag", await contrastOfWords(page, "[aria-label=Radiator] .flag"), readable)

    const notches = await shades(page, ".notch", 0.7)
    assert.equal(notches.length, 7)
    const pairs = notches.slice(0, 4).flatMap(lit => notches.slice(4).map(unlit => contrast(lit, unlit)))
    check("a lit notch against an unlit one", Math.min(...pairs), visible)
    for (const shape of [".notch:not(.lit)", ".accustomed::before"]) {
      check(shape, await contrastOfShape(page, shape), visible)
    }

    for (const key of ["expected", "heard", "masked", "jolt"]) {
      check(`the key's dot for ${key}`, await contrastOfShape(page, `.key.${key}::before`), visible)
    }

    const nudges = []
    for (const nudge of [".nudge.now", ".nudge:not(.now)"]) {
      for (const light of [`${nudge} .light:nth-of-type(1)`, `${nudge} .light:nth-of-type(2)`]) {
        check(light, await contrastOfShape(page, light), visible)
      }

      nudges.push(...await shades(page, nudge, 0.05))
      await play(null, 400)
    }

    check("a lit Nudge against an unlit one", contrast(...nudges), visible)

    await play(null, 2400)
    const [[filled], [empty]] = [await shades(page, ".fill"), await shades(page, ".track", 0.95)]
    check("her meter's filled part", contrast(filled, empty), visible)

    // By now the fan masks the radiator, she has woken, a fuse is burning and a visitor is due.
    await play("Fan", 3000)
    for (let notch = 0; notch < 5; notch++) await play("Louder", 0)
    await play("Radiator", 13400)
    for (const part of [".masked", ".mark", ".fuse", ".outside"]) {
      assert.notEqual((await shades(page, part)).length, 0, `the night has no ${part}`)
    }

    await checkAll("the night")

    // The report comes two seconds of real time after she gives up.
    await page.run(async recorder => {
      while (document.querySelectorAll(".eyes .open").length < 3) await recorder.wait(250, 250)
      while (!document.querySelector(".verdict")) await new Promise(done => setTimeout(done, 100))
    })
    await photograph(page)
    await checkAll("the report")
  })
}

assert.deepEqual(faults, [])
