"""Opens the built server's page in Chromium, and prints it on Letter paper."""
import base64
import json
import os
import re
import shutil
import subprocess
import time
import zlib

from server import URL, cookies


class Browser:
    """One tab, driven through the DevTools protocol."""

    def __init__(self):
        program = shutil.which("chromium") or shutil.which("google-chrome")
        if not program:
            with open(os.environ["SKIP_FILE"], "w") as reason:
                reason.write("Chromium isn't installed.")
            raise SystemExit(0)

        # Chromium reads its commands from descriptor 3, and answers on 4. As root it has no sandbox.
        flags = ["--headless", "--remote-debugging-pipe", f"--user-data-dir={os.getcwd()}/profile"]
        flags += ["--no-sandbox"] if os.geteuid() == 0 else []
        self.process = subprocess.Popen(
            ["sh", "-c", 'exec "$@" 3<&0 4>&1 >/dev/null 2>&1', "sh", program, *flags],
            stdin=subprocess.PIPE,
            stdout=subprocess.PIPE,
        )
        self.unread, self.calls, self.session = b"", 0, {}
        target = self.send("Target.createTarget", url="about:blank")
        self.session = self.send("Target.attachToTarget", flatten=True, **target)

    def send(self, method, **params):
        self.calls += 1
        message = {"id": self.calls, "method": method, "params": params} | self.session
        self.process.stdin.write(json.dumps(message).encode() + b"\0")
        self.process.stdin.flush()
        while True:
            while b"\0" not in self.unread:
                more = self.process.stdout.read1(1 << 20)
                assert more, "Chromium has stopped."
                self.unread += more
            text, self.unread = self.unread.split(b"\0", 1)
            reply = json.loads(text)
            if reply.get("id") == self.calls:
                assert "result" in reply, reply
                return reply["result"]

    def evaluate(self, script):
        reply = self.send("Runtime.evaluate", expression=script, returnByValue=True)
        assert "exceptionDetails" not in reply, reply
        return reply["result"].get("value")

    def open(self, path, selector):
        """Opens the page as whoever signed in last, and waits for it to show `selector`."""
        for cookie in cookies:
            self.send("Network.setCookie", name=cookie.name, value=cookie.value, url=URL)
        self.evaluate("window.isOld = true")
        self.send("Page.navigate", url=URL + path)
        for _ in range(600):
            if self.evaluate(f"!window.isOld && !!document.querySelector({json.dumps(selector)})"):
                return
            time.sleep(0.1)
        raise SystemExit(f"{path} never showed {selector}.")

    def pdf(self):
        return base64.b64decode(self.send("Page.printToPDF", paperWidth=8.5, paperHeight=11)["data"])

    def close(self):
        self.process.stdin.close()
        self.process.wait()


def page_texts(pdf):
    """The text on each page of one of Chromium's PDFs, in the order that it's drawn, with no spaces."""
    objects = dict(re.findall(rb"(\d+) 0 obj\n(.*?)\nendobj", pdf, re.S))

    def stream(owner, key):
        body = objects[re.search(key + rb" (\d+) 0 R", owner)[1]]
        return zlib.decompressobj().decompress(body.split(b"stream\n", 1)[1]).decode("latin-1")

    def letters(font):
        table, found = stream(font, b"/ToUnicode").split("endcodespacerange")[1], {}
        for first, last, text in re.findall(r"<(\w+)> (?:<(\w+)> )?<(\w+)>", table):
            for i in range(int(last or first, 16) - int(first, 16) + 1):
                code = f"{int(text, 16) + i:0{len(text)}x}"
                found[f"{int(first, 16) + i:04X}"] = bytes.fromhex(code).decode("utf-16-be")
        return found

    texts = []
    for page in [body for body in objects.values() if body.startswith(b"<</Type /Page\n")]:
        fonts = {
            name.decode(): letters(objects[number])
            for name, number in re.findall(rb"/(F\d+) (\d+) 0 R", page)
        }
        text = ""
        for name, glyphs in re.findall(r"/(F\d+) \S+ Tf|<(\w+)> Tj", stream(page, b"/Contents")):
            if name:
                font = fonts[name]
            text += "".join(font[glyph] for glyph in re.findall("....", glyphs))
        texts.append("".join(text.split()))
    return texts
