// This runs in the page before the game does, and after clock.js. It gives the game an audio context
// that renders into memory, in step with the test's clock. Chromium still makes every sample.
{
  // Audio is rendered in blocks of 128 samples, which at this rate are 5 ms.
  const sampleRate = 25600, blockMs = 5
  let context, began, renderedMs = 0, rendering, recording
  let isRunning = false, isInterrupted = false
  const waiting = []

  const carryOn = () => {
    if (rendering) OfflineAudioContext.prototype.resume.call(context)
    else rendering = context.startRendering()
  }

  window.AudioContext = class extends OfflineAudioContext {
    constructor() {
      if (context) throw new Error("the page made a second audio context")
      super(2, recorder.longestSeconds * sampleRate, sampleRate)
      context = this
    }

    // A browser may start one suspended, and then it's silent until the page resumes it.
    get state() { return isRunning ? "running" : "suspended" }

    // Like a browser, this leaves a call waiting until there's one that it allows. That takes a click
    // or a key press, and a finger counts only once it's lifted.
    async resume() {
      if (isInterrupted || !navigator.userActivation.hasBeenActive) {
        return new Promise(go => waiting.push(go))
      }

      if (!isRunning) began = performance.now() - renderedMs
      isRunning = true
      for (const go of waiting.splice(0)) go()
    }
  }

  testClock.beforeMoving = async ms => {
    if (!isRunning) return
    const until = Math.floor((ms - began) / blockMs) * blockMs
    if (until <= renderedMs) return

    // Chromium rounds this up to a whole block.
    const paused = context.suspend((until - blockMs / 2) / 1000)
    carryOn()
    await paused
    renderedMs = until
  }

  window.recorder = {
    // All of this is rendered in the end, so a short test is quicker if it lowers it.
    longestSeconds: 150,

    // How many seconds have been recorded.
    now: () => renderedMs / 1000,

    // Stops the audio, as a phone call does. After the call it's up to the page to resume it.
    startCall() { [isRunning, isInterrupted] = [false, true] },
    endCall() { isInterrupted = false },

    // This ends the recording.
    async samples(channel, from, to) {
      if (!recording) {
        carryOn()
        recording = await rendering
      }

      const [first, last] = [from, to].map(seconds => Math.round(seconds * sampleRate))
      return [...recording.getChannelData(channel).subarray(first, last)]
    },
  }
}
