// Runs in the tab before the page does. It gives the page an AudioContext that renders into memory,
// and a clock that moves in step with the recording, so a busy machine hears just what an idle one
// does. Every audio node is Chromium's own.
function installRecorder({ rate, seconds, game }) {
  const stepMs = 40
  const timers = new Map()
  let now = 0, lastTimer = 0, context, recording

  localStorage.setItem('night-watch', JSON.stringify(game))
  performance.now = () => now
  window.clearTimeout = id => timers.delete(id)
  window.setTimeout = (run, delay = 0) => {
    timers.set(++lastTimer, { run, at: now + delay })
    return lastTimer
  }

  window.AudioContext = class extends OfflineAudioContext {
    #speaker = new GainNode(this)

    constructor() {
      if (context) throw new Error('the page made a second AudioContext')
      super(2, rate * seconds, rate)
      this.#speaker.connect(super.destination)
      context = this
    }

    get destination() { return this.#speaker }
    async suspend() { this.#speaker.gain.value = 0 }
    async resume() { this.#speaker.gain.value = 1 }

    async renderUntil(time) {
      const reached = super.suspend(time)
      if (recording) super.resume()
      else recording = this.startRendering()
      await reached
    }

    finish() {
      super.resume()
      return recording
    }
  }

  // Lets the page finish whatever it has queued.
  const settle = () => scheduler.postTask(() => {})

  async function advance(ms) {
    now += ms
    for (const [id, { run, at }] of [...timers]) if (at <= now && timers.delete(id)) run()
    await settle()
  }

  window.recorder = {
    async click(label) {
      const names = button => [button.ariaLabel, button.textContent.trim()]
      const buttons = [...document.querySelectorAll('button, [role=menuitem]')]
      buttons.find(button => names(button).includes(label)).click()
      await settle()
    },

    // Stops the sound as a phone does for a call.
    interrupt: () => context.suspend(),

    async waitUntil(time) {
      if (!context) throw new Error('the page has made no AudioContext')
      while (now < time * 1000) {
        await context.renderUntil((now + stepMs) / 1000)
        await advance(stepMs)
      }
    },

    // Wakes the page's timers `count` times, `gapMs` apart. The recording doesn't keep up with it.
    async wakeTimers(count, gapMs) {
      for (let woken = 0; woken < count; woken++) await advance(gapMs)
    },

    timeShown: () => document.querySelector('.time').textContent,

    // The stretches that the chart marks for a cage on one day, in minutes.
    marked: (day, place) =>
      [...document.querySelectorAll(`.log [data-day='${day}'] .sung.cage-${place} rect`)]
        .map(({ x, width }) => [x.baseVal.value, x.baseVal.value + width.baseVal.value]),

    // The samples for each ear, in base64.
    async finish() {
      const buffer = await context.finish()
      const encode = samples => new Promise(resolve => {
        const reader = new FileReader()
        reader.onload = () => resolve(reader.result.split(',')[1])
        reader.readAsDataURL(new Blob([samples]))
      })

      return Promise.all([0, 1].map(ear => encode(buffer.getChannelData(ear))))
    },
  }
}
