"""A page that gets its frames from the script, and is busy in between."""
from .chromium import Button, Tab

# A batch starts this far in the past, so that each input is handled well after it was made.
LAG_MS = 2000

ON_LOAD = """
    crypto.getRandomValues = numbers => numbers.fill(100)  // This picks shuffle 0.

    const waiting = new Map()
    let lastRequest = 0
    window.requestAnimationFrame = callback => (waiting.set(++lastRequest, callback), lastRequest)
    window.cancelAnimationFrame = request => waiting.delete(request)
    window.settle = () => scheduler.postTask(() => {})
    window.drawFrames = async stamps => {
        for (const stamp of stamps) {
            const callbacks = [...waiting.values()]
            waiting.clear()
            for (const callback of callbacks) callback(stamp)
            await settle()
        }
    }
"""


class BusyTab(Tab):
    """Each input is stamped as made at `now`, which is a time on the batch's clock."""

    def __init__(self, browser):
        super().__init__(browser)
        self.started_at, self.epoch_ms, self.now = 0, None, 0
        self.call("Page.enable")
        self.call("Page.addScriptToEvaluateOnNewDocument", source=ON_LOAD)

    def start_batch(self):
        self.wait_until(f"performance.now() > {LAG_MS}")
        self.started_at = self.run("performance.now()") - LAG_MS
        self.epoch_ms, self.now = self.run("performance.timeOrigin") + self.started_at, 0
        self.click(Button("The Elopement"))
        self.click(Button("Start sorting"))
        self.draw_until(0)

    def draw_until(self, until):
        times = [*range(self.now, until, 90), until]
        self.run(f"drawFrames({[self.started_at + time for time in times]})")
        self.now = until

    def send(self, method, **params):
        super().send(method, timestamp=(self.epoch_ms + self.now) / 1000, **params)

    def let_it_draw(self):
        self.run("settle()")
