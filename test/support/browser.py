"""Drives Chromium on the built site, for what `stet test` can't ask of a browser."""
import contextlib
import functools
import http.server
import json
import os
import subprocess
import tempfile
import threading
import time


class QuietHandler(http.server.SimpleHTTPRequestHandler):
    def log_message(self, *_):
        pass


class Tab:
    def __init__(self, chromium, address):
        self.chromium, self.address = chromium, address
        self.count, self.unread, self.session = 0, b"", None
        target = self.send("Target.createTarget", url="about:blank")
        self.session = self.send("Target.attachToTarget", flatten=True, **target)["sessionId"]

    def send(self, method, **params):
        self.count += 1
        message = {"id": self.count, "method": method, "params": params}
        if self.session:
            message["sessionId"] = self.session
        self.chromium.stdin.write(json.dumps(message).encode() + b"\0")
        self.chromium.stdin.flush()
        while True:
            while b"\0" not in self.unread:
                more = self.chromium.stdout.read1()
                assert more, "Chromium has gone"
                self.unread += more
            line, self.unread = self.unread.split(b"\0", 1)
            reply = json.loads(line)
            if reply.get("id") == self.count:
                assert "result" in reply, reply
                return reply["result"]

    def run(self, function, *arguments):
        """Calls a JavaScript function in the page."""
        call = f"({function})(...{json.dumps(arguments)})"
        reply = self.send("Runtime.evaluate", expression=call, returnByValue=True, awaitPromise=True)
        assert "exceptionDetails" not in reply, reply
        return reply["result"].get("value")

    def visit(self, path, selector):
        self.send("Page.navigate", url=self.address + path)
        deadline = time.monotonic() + 60
        while not self.boxes(selector):
            assert time.monotonic() < deadline, f"{selector} never came"
            time.sleep(0.05)

    def click(self, label):
        self.run("""label => [...document.querySelectorAll("button")]
            .find(it => (it.ariaLabel ?? it.textContent.trim()) == label).click()""", label)

    def boxes(self, selector):
        return self.run("""selector => [...document.querySelectorAll(selector)]
            .map(it => it.getBoundingClientRect().toJSON())""", selector)

    def luminances(self, boxes):
        """What the screen shows in each box, as rows of pixels from 0 for black to 1 for white."""
        png = self.send("Page.captureScreenshot", optimizeForSpeed=True)["data"]
        return json.loads(self.run("""async (png, boxes) => {
            const bytes = Uint8Array.from(atob(png), it => it.charCodeAt(0))
            const screen = await createImageBitmap(new Blob([bytes]))
            const pen = new OffscreenCanvas(screen.width, screen.height).getContext("2d")
            pen.drawImage(screen, 0, 0)
            const {data} = pen.getImageData(0, 0, screen.width, screen.height)
            const linear = it => it <= 10 ? it / 3294.6 : ((it / 255 + 0.055) / 1.055) ** 2.4
            const pixel = at =>
                0.2126 * linear(data[at]) + 0.7152 * linear(data[at + 1]) + 0.0722 * linear(data[at + 2])
            const span = (from, to) =>
                Array.from({length: Math.round(to) - Math.round(from)}, (_, at) => Math.round(from) + at)
            return JSON.stringify(boxes.map(box => span(box.top, box.bottom)
                .map(y => span(box.left, box.right).map(x => pixel(4 * (y * screen.width + x))))))
        }""", png, boxes))


@contextlib.contextmanager
def open_tab():
    handler = functools.partial(QuietHandler, directory=os.environ["SITE"])
    server = http.server.ThreadingHTTPServer(("127.0.0.1", 0), handler)
    threading.Thread(target=server.serve_forever, daemon=True).start()
    program = os.environ.get("CHROME") or os.environ.get("CHROME_PATH") or "chromium"
    with tempfile.TemporaryDirectory(ignore_cleanup_errors=True) as profile:
        # It talks on descriptors 3 and 4. Its sandbox won't start as root.
        chromium = subprocess.Popen(
            ["sh", "-c", 'exec "$@" 3<&0 4>&1 </dev/null >/dev/null 2>&1', "sh", program, "--headless",
             "--remote-debugging-pipe", f"--user-data-dir={profile}"]
            + (["--no-sandbox"] if os.geteuid() == 0 else []),
            stdin=subprocess.PIPE, stdout=subprocess.PIPE)
        try:
            yield Tab(chromium, f"http://127.0.0.1:{server.server_port}")
        finally:
            chromium.terminate()
            chromium.wait()
