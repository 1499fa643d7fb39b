#!/usr/bin/env python3
"""Checks the colors that Chromium gives to the built page, in light and in dark.

A page test can read an element's class, but not what the style sheets make of it.
"""
import base64
import functools
import http.server
import json
import os
import re
import shutil
import subprocess
import tempfile
import threading
import time
import zlib


class Tab:
    """A tab of headless Chromium, which is driven over its debugging pipe."""

    def __init__(self, profile):
        program = os.environ.get("CHROME") or os.environ.get("CHROME_PATH") or next(
            filter(shutil.which, ["chromium", "chromium-browser", "google-chrome", "chrome"]))
        # Chromium's pipe is on descriptors 3 and 4. Its sandbox won't start for root.
        self.chromium = subprocess.Popen(
            ["sh", "-c", 'exec "$@" 3<&0 4>&1 </dev/null >/dev/null 2>&1', "sh", program,
             "--headless", "--no-sandbox", "--remote-debugging-pipe", "--window-size=1280,1000",
             "--force-color-profile=srgb", f"--user-data-dir={profile}"],
            stdin=subprocess.PIPE, stdout=subprocess.PIPE)
        self.sent, self.session = 0, {}
        target = self.call("Target.createTarget", url="about:blank")
        self.session = self.call("Target.attachToTarget", flatten=True, **target)

    def call(self, method, **params):
        self.sent += 1
        message = {"id": self.sent, "method": method, "params": params, **self.session}
        self.chromium.stdin.write(json.dumps(message).encode() + b"\0")
        self.chromium.stdin.flush()
        while True:
            text = bytearray()
            while (byte := self.chromium.stdout.read(1)) != b"\0":
                assert byte, "Chromium has gone."
                text += byte
            reply = json.loads(text)
            if reply.get("id") == self.sent:
                assert "error" not in reply, reply
                return reply["result"]

    def run(self, code):
        reply = self.call("Runtime.evaluate", expression=code, returnByValue=True)
        assert "exceptionDetails" not in reply, reply
        return reply["result"].get("value")

    def wait_until(self, condition):
        deadline = time.monotonic() + 60
        while not self.run(f"Boolean({condition})"):
            assert time.monotonic() < deadline, f"It never came true that {condition}"
            time.sleep(0.05)

    def set_field(self, label, value):
        self.run(f"""{{
            const field = {element(f"[aria-label={label}]")};
            const option = [...field.options ?? []].find(it => it.text == "{value}");
            field.value = option?.value ?? "{value}";
            for (const name of ["input", "change"]) {{
                field.dispatchEvent(new Event(name, {{ bubbles: true }}));
            }}
        }}""")

    def style(self, selector, name, part=""):
        return self.run(f"getComputedStyle({element(selector)}, '{part}').{name}")

    def middle_pixel(self, selector):
        """The red, green and blue on the screen, at the middle of an element."""
        box = self.run(f"{element(selector)}.getBoundingClientRect().toJSON()")
        x, y = (box["left"] + box["right"]) / 2, (box["top"] + box["bottom"]) / 2
        left, top = self.run("[scrollX, scrollY]")
        clip = {"x": int(left + x), "y": int(top + y), "width": 1, "height": 1, "scale": 1}
        return first_pixel(base64.b64decode(self.call("Page.captureScreenshot", clip=clip)["data"]))

    def close(self):
        # Chromium quits when its pipe closes.
        self.chromium.stdin.close()
        self.chromium.wait(30)


def element(selector):
    return f"document.querySelector({json.dumps(selector)})"


def first_pixel(png):
    at, packed = 8, b""
    while at < len(png):
        size = int.from_bytes(png[at:at + 4], "big")
        if png[at + 4:at + 8] == b"IDAT":
            packed += png[at + 8:at + 8 + size]
        at += size + 12
    # A row begins with its filter's number, and no filter changes the first pixel.
    return tuple(zlib.decompress(packed)[1:4])


def check_lines(tab):
    key = {kind: tab.style(f".legend .{kind}", "borderTopColor", "::before")
           for kind in ["fast", "stopping", "late"]}
    assert len(set(key.values())) == 3, f"The key's colors should differ: {key}"
    for train, kind in [("F1", "fast"), ("F5", "fast"), ("F7", "fast"), ("S2", "stopping"),
                        ("S3", "late")]:
        line = tab.style(f".chart [data-train={train}] .booked", "stroke")
        assert line == key[kind], f"{train}'s line is {line}, and the key has {key}"


def check_signals(tab):
    tab.set_field("Train", "F5")
    tab.set_field("Station", "Vile Parle")
    tab.wait_until(f"!{element('form .primary')}.disabled")
    tab.run(f"{element('form .primary')}.click()")
    tab.wait_until(element("figure.truth"))
    tab.set_field("Time", "27")
    tab.wait_until(f"{element('figure.truth .clock')}.textContent == '12:27'")

    held_line = tab.style(".chart .knock-on polyline", "stroke")
    assert held_line == tab.style(".legend .fast", "borderTopColor", "::before"), held_line

    # The Down signals come first, in order from Dadar.
    vile_parle, andheri = [f"figure.truth > svg > :nth-child({n} of .signal)" for n in [7, 8]]
    red, green, blue = color = tab.middle_pixel(vile_parle)
    assert red > max(green, blue) + 100, f"The signal outside Vile Parle isn't red: {color}"
    assert tab.style(vile_parle, "filter") != "none", "A red signal should glow."
    red, green, blue = color = tab.middle_pixel(andheri)
    assert green > red + 50 and green > blue, f"The signal outside Andheri isn't green: {color}"
    assert tab.style(andheri, "filter") == "none", "A green signal shouldn't glow."


def check_double_lines(tab, address):
    """This chart has the late train on the fast track, and others too."""
    session = {"progress": {"parallel": 3},
               "recipe": {"trap": "parallel", "crowding": "crush", "seed": 4}}
    tab.run(f"localStorage.setItem('session', {json.dumps(json.dumps(session))})")
    for width in [390, 1280]:
        tab.call("Emulation.setDeviceMetricsOverride", width=width, height=1000,
                 deviceScaleFactor=1, mobile=False)
        tab.call("Page.navigate", url=f"{address}?{width}")
        tab.wait_until(f"location.search == '?{width}' && {element('.chart .double')}")
        paper = tab.style(".board", "backgroundColor")
        scale = tab.run(f"{element('.chart')}.getScreenCTM().a")
        for line, kind in [(".train.fast:not(.late) .double", "fast"),
                           (".train.late .double", "late"),
                           (".late-line polyline.double", "late"),
                           (".flat.double", "late")]:
            core = f"{line} + .core"
            key = tab.style(f".legend .{kind}", "borderTopColor", "::before")
            assert tab.style(line, "stroke") == key, f"{line} hasn't the key's color."
            assert tab.style(core, "stroke") == paper, f"{line} has no paper down its middle."
            whole, middle = [scale * float(re.search(r"[\d.]+", tab.style(it, "strokeWidth"))[0])
                             for it in [line, core]]
            assert middle >= 1.5 and whole - middle >= 2, f"{line} is {whole} with {middle} inside."


class Files(http.server.SimpleHTTPRequestHandler):
    def log_message(self, *_):
        pass


def serve():
    files = functools.partial(Files, directory=os.environ["SITE"])
    server = http.server.ThreadingHTTPServer(("127.0.0.1", 0), files)
    threading.Thread(target=server.serve_forever, daemon=True).start()
    return f"http://127.0.0.1:{server.server_port}/"


def main():
    address = serve()
    for scheme in ["light", "dark"]:
        with tempfile.TemporaryDirectory(ignore_cleanup_errors=True) as profile:
            tab = Tab(profile)
            try:
                tab.call("Emulation.setEmulatedMedia", features=[
                    {"name": "prefers-color-scheme", "value": scheme},
                    {"name": "prefers-reduced-motion", "value": "reduce"}])
                tab.call("Page.navigate", url=address)
                tab.wait_until(element(".chart"))
                check_lines(tab)
                check_signals(tab)
                check_double_lines(tab, address)
            finally:
                tab.close()


if __name__ == "__main__":
    main()
