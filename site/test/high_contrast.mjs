#!/usr/bin/env node
// Plays the built page with the browser's forced colors on, and checks what can be seen.
import assert from "node:assert/strict"
import { visit } from "./support/chromium.mjs"
import { contrast, contrastOfShape, contrastOfWords, photograph, readable, shades, visible }
  from "./support/pixels.mjs"

const faults = []

for (const scheme of ["dark", "light"]) {
  await visit(process.env.SITE, 100, async page => {
    const check = (what, found, least) => {
      if (!(found >= least)) faults.push(`${scheme}: ${what} has a contrast of ${found.toFixed(1)}`)
    }

    // Each step is painted, since a browser may leave some of the last step's colors behind.
    async function play(label, ms) {
      await page.run(async (recorder, [label, ms]) => {
        if (label) await recorder.click(label)
        await recorder.wait(ms, 100)
      }, [label, ms])
      await photograph(page)
    }

    await page.send("Emulation.setDeviceMetricsOverride", {
      width: 1000, height: 1100, deviceScaleFactor: 1, mobile: false,
    })
    await page.send("Emulation.setEmulatedMedia", {
      features: [
        { name: "forced-colors", value: "active" },
        { name: "prefers-color-scheme", value: scheme },
      ],
    })

    // The ghost gets to the radiator on a pulse, while it's out of time and four notches loud.
    await play("Put out the light", 2600)
    await play("Radiator", 2400)
    check("the flag", await contrastOfWords(page, "[aria-label=Radiator] .flag"), readable)

    const notches = await shades(page, ".notch", 0.7)
    assert.equal(notches.length, 7)
    const pairs = notches.slice(0, 4).flatMap(lit => notches.slice(4).map(unlit => contrast(lit, unlit)))
    check("a lit notch against an unlit one", Math.min(...pairs), visible)
    for (const shape of [".notch:not(.lit)", ".accustomed::before"]) {
      check(shape, await contrastOfShape(page, shape), visible)
    }

    for (const key of ["expected", "heard", "masked", "jolt"]) {
      check(`the key's dot for ${key}`, await contrastOfShape(page, `.key.${key}::before`), visible)
    }

    const nudges = []
    for (const nudge of [".nudge.now", ".nudge:not(.now)"]) {
      for (const light of [`${nudge} .light:nth-of-type(1)`, `${nudge} .light:nth-of-type(2)`]) {
        check(light, await contrastOfShape(page, light), visible)
      }

      nudges.push(...await shades(page, nudge, 0.05))
      await play(null, 400)
    }

    check("a lit Nudge against an unlit one", contrast(...nudges), visible)

    await play(null, 2400)
    const [[filled], [empty]] = [await shades(page, ".fill"), await shades(page, ".track", 0.95)]
    check("her meter's filled part", contrast(filled, empty), visible)
  })
}

assert.deepEqual(faults, [])
