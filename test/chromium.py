"""Drives a real Chromium for a script, over its debugging pipe."""
import contextlib
import itertools
import json
import os
import shutil
import subprocess
import tempfile
import time

# Finds where to press: the middle of the one control with this label that nothing covers.
FIND_CONTROL = """label => {
  const name = it => it.ariaLabel ?? it.labels?.[0]?.firstChild.textContent ?? it.textContent
  const points = [...document.querySelectorAll("a, button, input, select, [role=menuitem]")]
    .filter(it => name(it).trim() == label && !it.disabled)
    .flatMap(it => {
      it.scrollIntoView({ block: "nearest" })
      const box = it.getBoundingClientRect()
      const [x, y] = [box.x + box.width / 2, box.y + box.height / 2]
      return it.contains(document.elementFromPoint(x, y)) ? [{ x, y }] : []
    })
  return points.length == 1 ? points[0] : null
}"""

READ_TEXTS = """selector => [...document.querySelectorAll(selector)]
  .map(it => it.textContent.replace(/\\s+/g, " ").trim())"""


def wait_for(find, complaint, seconds=30):
    """Returns the first thing that `find` finds, or else fails with `complaint()`."""
    deadline = time.monotonic() + seconds
    while not (found := find()):
        assert time.monotonic() < deadline, complaint()
        time.sleep(0.05)
    return found


class Browser:
    def __init__(self, process):
        self.process = process
        self.ids = itertools.count()

    def send(self, method, session=None, **params):
        """Returns None if Chromium refuses, as it may while a page is loading."""
        message = {"id": next(self.ids), "method": method, "params": params}
        if session:
            message["sessionId"] = session
        self.process.stdin.write(json.dumps(message).encode() + b"\0")
        self.process.stdin.flush()
        while True:
            reply = self.receive()
            if reply.get("id") == message["id"]:
                return reply.get("result")

    def receive(self):
        text = b""
        while (byte := self.process.stdout.read(1)) != b"\0":
            assert byte, "Chromium has stopped. See chromium.log."
            text += byte
        return json.loads(text)

    def private_window(self, address):
        """It shares no cookies or storage with any other."""
        context = self.send("Target.createBrowserContext")
        target = self.send("Target.createTarget", url=address, width=1280, height=1000, **context)
        return Window(self, self.send("Target.attachToTarget", flatten=True, **target)["sessionId"])


class Window:
    def __init__(self, browser, session):
        self.browser, self.session = browser, session

    def send(self, method, **params):
        return self.browser.send(method, self.session, **params)

    def run(self, function, argument=None):
        expression = f"({function})({json.dumps(argument)})"
        reply = self.send("Runtime.evaluate", expression=expression, returnByValue=True)
        return reply and reply["result"].get("value")

    def wait_for(self, find, wanted):
        shown = "() => `${location.href} shows ${JSON.stringify(document.body.innerText)}`"
        return wait_for(find, lambda: f"Wanted {wanted!r}, but {self.run(shown)}")

    def expect(self, selector, texts):
        """Waits until these are the texts of all that `selector` matches."""
        self.wait_for(lambda: self.run(READ_TEXTS, selector) == texts, texts)

    def click(self, *labels):
        for label in labels:
            point = self.wait_for(lambda: self.resting_place(label), label)
            for kind in ["mousePressed", "mouseReleased"]:
                self.send("Input.dispatchMouseEvent", type=kind, button="left", clickCount=1, **point)

    def resting_place(self, label):
        """A dialog or a menu moves as it opens."""
        point = self.run(FIND_CONTROL, label)
        time.sleep(0.05)
        return point if point == self.run(FIND_CONTROL, label) else None

    def type(self, label, text):
        self.click(label)
        self.send("Input.insertText", text=text)

    def choose(self, label, option):
        """Opens a select, types the option's name and presses Enter."""
        self.click(label)
        for letter in option:
            self.send("Input.dispatchKeyEvent", type="keyDown", text=letter)
        self.send("Input.dispatchKeyEvent", type="keyDown", key="Enter", windowsVirtualKeyCode=13)


@contextlib.contextmanager
def started():
    program = os.environ.get("CHROME_PATH") or shutil.which("chromium") or shutil.which("google-chrome")
    assert program, "Put Chromium on PATH, or name it in CHROME_PATH."
    with tempfile.TemporaryDirectory(ignore_cleanup_errors=True) as profile:
        flags = ["--headless", "--remote-debugging-pipe", f"--user-data-dir={profile}"]
        if os.environ.get("STET_NO_BROWSER_SANDBOX") == "1":
            flags.append("--no-sandbox")

        # Chromium reads its pipe from descriptor 3, and answers on 4.
        command = ["sh", "-c", 'exec "$@" 3<&0 4>&1 </dev/null >chromium.log 2>&1', "sh", program, *flags]
        with subprocess.Popen(command, stdin=subprocess.PIPE, stdout=subprocess.PIPE) as process:
            try:
                yield Browser(process)
            finally:
                process.terminate()
