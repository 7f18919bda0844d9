"""Opens the built site in Chromium, for settings that a page test can't give it."""
import contextlib
import functools
import http.server
import json
import os
import shutil
import subprocess
import sys
import tempfile
import threading

# Thin strokes reach their full colour only with more than one pixel across them.
SCALE = 2


class Tab:
    """Speaks the DevTools protocol over a pair of pipes."""

    def __init__(self, requests, replies, address):
        self.requests, self.replies, self.address = requests, replies, address
        self.count, self.unread, self.session = 0, b"", {}
        target = self.call("Target.createTarget", url="about:blank")
        self.session = self.call("Target.attachToTarget", flatten=True, **target)

    def call(self, method, **params):
        self.count += 1
        request = {"id": self.count, "method": method, "params": params, **self.session}
        self.requests.write(json.dumps(request).encode() + b"\0")
        self.requests.flush()
        while True:
            while b"\0" not in self.unread:
                more = self.replies.read1()
                assert more, "Chromium has gone"
                self.unread += more
            message, self.unread = self.unread.split(b"\0", 1)
            reply = json.loads(message)
            if reply.get("id") == self.count:
                assert "error" not in reply, reply
                return reply["result"]

    def run(self, function, *arguments):
        """Calls a JavaScript function in the page."""
        call = f"({function})(...{json.dumps(arguments)})"
        reply = self.call("Runtime.evaluate", expression=call, returnByValue=True, awaitPromise=True)
        assert "exceptionDetails" not in reply, reply
        return reply["result"].get("value")

    def open(self, width, height, media):
        """Opens the page as on a first visit. Only what's in the window can be photographed."""
        features = [{"name": name, "value": value} for name, value in media.items()]
        self.call("Emulation.setEmulatedMedia", features=features)
        self.call("Emulation.setDeviceMetricsOverride",
                  width=width, height=height, deviceScaleFactor=SCALE, mobile=False)
        self.call("Storage.clearDataForOrigin", origin=self.address, storageTypes="all")
        self.call("Page.navigate", url=self.address)

    def click(self, *labels):
        for label in labels:
            self.run("""async label => {
              const find = () => [...document.querySelectorAll("button, input")]
                .find(it => it.ariaLabel == label || it.textContent.trim() == label)
              for (let tries = 0; !find() && tries < 1000; tries++)
                await new Promise(resume => setTimeout(resume, 20))
              find().click()
            }""", label)

    def boxes(self, selector):
        return self.run("""selector => [...document.querySelectorAll(selector)]
          .map(it => it.getBoundingClientRect().toJSON())""", selector)

    def photograph(self):
        """Takes the picture that `pixels` reads. The page decodes it and keeps it."""
        self.run("() => Promise.allSettled(document.getAnimations().map(it => it.finished))")
        self.run("""async png => {
          const bytes = Uint8Array.from(atob(png), letter => letter.charCodeAt(0))
          const image = await createImageBitmap(new Blob([bytes]))
          window.photo = new OffscreenCanvas(image.width, image.height).getContext("2d")
          photo.drawImage(image, 0, 0)
        }""", self.call("Page.captureScreenshot")["data"])

    def pixels(self, x, y, width, height):
        """The rows of (red, green, blue) in that part of the window."""
        area = [round(length * SCALE) for length in (x, y, width, height)]
        data = self.run("area => [...photo.getImageData(...area).data]", area)
        colours = [tuple(data[at:at + 3]) for at in range(0, len(data), 4)]
        return [colours[at:at + area[2]] for at in range(0, len(colours), area[2])]


class Files(http.server.SimpleHTTPRequestHandler):
    def log_message(self, *_):
        pass


@contextlib.contextmanager
def open_tab():
    program = os.environ.get("CHROME_PATH") or shutil.which("chromium")
    if not program:
        with open(os.environ["SKIP_FILE"], "w") as reason:
            reason.write("it needs Chromium")
        sys.exit(0)

    files = functools.partial(Files, directory=os.environ["SITE"])
    server = http.server.ThreadingHTTPServer(("127.0.0.1", 0), files)
    threading.Thread(target=server.serve_forever, daemon=True).start()
    with tempfile.TemporaryDirectory(ignore_cleanup_errors=True) as profile:
        flags = ["--headless", "--remote-debugging-pipe", f"--user-data-dir={profile}"]
        if os.geteuid() == 0:
            flags.append("--no-sandbox")  # Chromium won't start as root with one.

        # It reads descriptor 3 and writes 4, and ends when they close.
        command = ["sh", "-c", 'exec "$@" 3<&0 4>&1 </dev/null >/dev/null 2>&1', "-", program, *flags]
        with subprocess.Popen(command, stdin=subprocess.PIPE, stdout=subprocess.PIPE) as browser:
            yield Tab(browser.stdin, browser.stdout, f"http://127.0.0.1:{server.server_port}")
