// This runs in the page, before its own code. It gives the page an AudioContext that renders into
// memory, and frames that come only while a test waits. So the sound is Chromium's own, but nothing
// depends on how fast the machine is.
function install(seconds) {
  const rate = 48000
  let context = null, rendering = null, recording = null
  let isClicking = false, runningFromMs = Infinity, startUpMs = 0, nowMs = 0, audioStartMs = 0

  // As in the strictest browsers, there's no sound until it's asked for during a click.
  window.AudioContext = class extends OfflineAudioContext {
    constructor() {
      if (context) throw new Error("the page made a second AudioContext")
      super(2, seconds * rate, rate)
      context = this
      audioStartMs = nowMs
    }

    get state() { return nowMs >= runningFromMs ? "running" : "suspended" }
    async resume() { if (isClicking) runningFromMs = Math.min(runningFromMs, nowMs + startUpMs) }
  }

  const frames = new Map()
  let lastFrameId = 0
  window.requestAnimationFrame = callback => (frames.set(++lastFrameId, callback), lastFrameId)
  window.cancelAnimationFrame = id => frames.delete(id)

  const settle = () => scheduler.postTask(() => {}, { priority: "background" })

  function render() {
    if (rendering) OfflineAudioContext.prototype.resume.call(context)
    rendering ??= context.startRendering()
    return rendering
  }

  async function frame(ms) {
    nowMs += ms
    if (context) {
      const reached = context.suspend((nowMs - audioStartMs) / 1000)
      render()
      await reached
    }

    const due = [...frames.values()]
    frames.clear()
    for (const callback of due) callback(nowMs)
    await settle()
  }

  // Both channels, from one time to another.
  function samples(fromMs, toMs) {
    const [from, to] = [fromMs, toMs].map(ms => Math.round((ms - audioStartMs) * rate / 1000))
    if (from < 0 || to > recording.length) throw new Error("that isn't in the recording")
    return [0, 1].map(channel => recording.getChannelData(channel).subarray(from, to))
  }

  return {
    now: () => nowMs,

    async ready() {
      while (!document.querySelector("button")) await new Promise(done => setTimeout(done, 10))
    },

    async wait(ms, frameMs = 40) {
      for (let waited = 0; waited < ms; waited += frameMs) await frame(frameMs)
    },

    async click(label) {
      const button = [...document.querySelectorAll("button")]
        .find(button => (button.ariaLabel ?? button.textContent) === label)
      if (!button) throw new Error(`there's no button "${label}"`)
      isClicking = true
      button.click()
      isClicking = false
      await settle()
    },

    // A phone does this when it takes a call.
    suspend() { runningFromMs = Infinity },

    // Wireless headphones take a moment to wake.
    startSlowly(ms) { startUpMs = ms },

    // The rest of these can be asked only after `stop`.
    async stop() {
      if (!context) throw new Error("the page never switched its sound on")
      recording = await render()
    },

    // The largest sample, where 1 is the most that a loudspeaker is given.
    peak(fromMs, toMs) {
      const largest = channel => channel.reduce((most, x) => Math.max(most, Math.abs(x)), 0)
      return Math.max(...samples(fromMs, toMs).map(largest))
    },

    // The energy between each of these frequencies and the next, in the 1.4 s from `fromMs`.
    energies(fromMs, edges) {
      const size = 2 ** 16
      const totals = edges.slice(1).map(() => 0)
      for (const channel of samples(fromMs, fromMs + 1400)) {
        const real = Float64Array.from(channel.subarray(0, size))
        const imaginary = new Float64Array(size)
        transform(real, imaginary)
        for (let bin = 0; bin < size / 2; bin++) {
          const band = edges.findLastIndex(edge => edge <= bin * rate / size)
          totals[band] += 2 * (real[bin] ** 2 + imaginary[bin] ** 2) / (size * rate)
        }
      }

      return totals
    },
  }
}

// A fast Fourier transform, in place. The size has to be a power of two.
function transform(real, imaginary) {
  const size = real.length
  for (let index = 1, mirror = 0; index < size; index++) {
    let bit = size >> 1
    for (; mirror & bit; bit >>= 1) mirror ^= bit
    mirror ^= bit
    if (index >= mirror) continue
    for (const part of [real, imaginary]) [part[index], part[mirror]] = [part[mirror], part[index]]
  }

  for (let half = 1; half < size; half *= 2) {
    for (let offset = 0; offset < half; offset++) {
      const cos = Math.cos(Math.PI * offset / half), sin = -Math.sin(Math.PI * offset / half)
      for (let even = offset; even < size; even += 2 * half) {
        const odd = even + half
        const x = real[odd] * cos - imaginary[odd] * sin
        const y = real[odd] * sin + imaginary[odd] * cos
        real[odd] = real[even] - x
        imaginary[odd] = imaginary[even] - y
        real[even] += x
        imaginary[even] += y
      }
    }
  }
}
