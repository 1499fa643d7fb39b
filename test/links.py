#!/usr/bin/env python3
"""Checks the built page when Chromium won't copy a link, which a page test can't set up."""
import sys
import tempfile

sys.dont_write_bytecode = True
from colors import Tab, element, serve

COPY_BUTTON = "[...document.querySelectorAll('button')].find(it => it.innerText == 'Copy link')"

# A browser may say no, or have no clipboard to offer, as on a site without https.
REFUSALS = [
    "navigator.clipboard.writeText = () => Promise.reject(new DOMException('', 'NotAllowedError'))",
    "delete Navigator.prototype.clipboard",
]


def check_refusal(tab, address, refusal):
    tab.call("Page.navigate", url=address)
    tab.wait_until(f"location.href == '{address}' && {element('.chart')}")
    tab.run(f"{refusal}; document.execCommand = () => false")
    tab.run(f"{COPY_BUTTON}.click()")
    shown = element(".by-hand code")
    tab.wait_until(shown)

    link = f"{address}#chart=20-34204"
    assert tab.run(f"{shown}.innerText") == link
    assert tab.run("getSelection().toString()") == link, "The link should be selected."
    assert "Link copied" not in tab.run("document.body.innerText")
    box = tab.run(f"{shown}.getBoundingClientRect().toJSON()")
    assert 0 <= box["left"] < box["right"] <= 390, f"The link is cut off: {box}"
    assert tab.run("document.documentElement.scrollWidth") <= 390, "The page scrolls sideways."


def main():
    address = serve()
    with tempfile.TemporaryDirectory(ignore_cleanup_errors=True) as profile:
        tab = Tab(profile)
        try:
            tab.call("Emulation.setDeviceMetricsOverride", width=390, height=800,
                     deviceScaleFactor=1, mobile=False)
            for number, refusal in enumerate(REFUSALS):
                check_refusal(tab, f"{address}?{'long' * 30}{number}", refusal)
        finally:
            tab.close()


if __name__ == "__main__":
    main()
