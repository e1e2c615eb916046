// This runs in the page before the game does. It stops the page's clock, which then moves only in
// testClock.wait, with five frames a second.
{
  const frameMs = 200
  const timers = new Map()
  let began = Date.now(), now = 0, lastId = 0

  const schedule = (at, run) => {
    timers.set(++lastId, { at, run })
    return lastId
  }

  performance.now = () => now
  Date.now = () => began + now
  window.setTimeout = (run, ms = 0) => schedule(now + Math.max(Math.ceil(ms), 0), run)
  window.requestAnimationFrame = run => schedule(now - now % frameMs + frameMs, () => run(now))
  window.clearTimeout = window.cancelAnimationFrame = id => timers.delete(id)

  // Lets the page finish whatever a timer or an event has set going.
  const settle = () => new Promise(done => {
    const channel = new MessageChannel()
    channel.port1.onmessage = done
    channel.port2.postMessage(null)
  })

  const moveTo = async ms => {
    await settle()
    await testClock.beforeMoving(ms)
    now = ms
  }

  window.testClock = {
    // Anything that has to keep in step with the clock can replace this.
    beforeMoving: async _ms => {},

    // Time passes but no timer runs, as in a tab that a phone has frozen.
    stall: ms => moveTo(now + ms),

    shiftDate(ms) { began += ms },

    async wait(ms) {
      const end = now + ms
      while (true) {
        await settle()
        const [id, timer] = [...timers].sort(([, a], [, b]) => a.at - b.at)[0] ?? []
        if (!timer || timer.at > end) return moveTo(end)
        await moveTo(Math.max(timer.at, now))
        if (timers.delete(id)) timer.run()
      }
    },
  }
}
