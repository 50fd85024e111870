#!/usr/bin/env python3
"""Clicks the built page's pause in ways that a page test can't.

Chromium counts quick clicks in one place as a double or a triple click, and a busy page hears of a
click late. Here each click is given its count and its time.
"""
import functools, http.server, json, os, shutil, subprocess, sys, tempfile, threading, time

chromium = os.environ.get("CHROME_PATH") or os.environ.get("CHROME") or shutil.which("chromium")
if not chromium:
    with open(os.environ["SKIP_FILE"], "w") as reason:
        reason.write("there's no Chromium")
    sys.exit(0)

files = functools.partial(http.server.SimpleHTTPRequestHandler, directory=os.environ["SITE"])
server = http.server.ThreadingHTTPServer(("127.0.0.1", 0), files)
threading.Thread(target=server.serve_forever, daemon=True).start()

# Chromium reads commands from descriptor 3, and answers on 4.
profile = tempfile.TemporaryDirectory(ignore_cleanup_errors=True)
browser = subprocess.Popen(
    ["sh", "-c", 'exec "$@" 3<&0 4>&1 >/dev/null 2>&1', "sh", chromium, "--headless", "--no-sandbox",
     "--remote-debugging-pipe", f"--user-data-dir={profile.name}"],
    stdin=subprocess.PIPE, stdout=subprocess.PIPE)
session = {}


def send(method, **params):
    browser.stdin.write(json.dumps({"id": 1, "method": method, "params": params, **session}).encode() + b"\0")
    browser.stdin.flush()
    while True:
        message = bytearray()
        while (byte := browser.stdout.read(1)) != b"\0":
            assert byte, "Chromium has stopped"
            message += byte
        reply = json.loads(message)
        if "id" in reply:
            return reply["result"]


def ask(script):
    return send("Runtime.evaluate", expression=script, returnByValue=True)["result"].get("value")


def shows(selector):
    return ask(f"document.querySelector('{selector}') !== null")


def wait_for(selector):
    for _ in range(600):
        if shows(selector):
            return
        time.sleep(0.05)
    sys.exit(f"{selector} never showed")


def click(selector, count, at):
    box = ask(f"document.querySelector('{selector}').getBoundingClientRect().toJSON()")
    for kind in ["mousePressed", "mouseReleased"]:
        send("Input.dispatchMouseEvent", type=kind, button="left", clickCount=count, timestamp=at,
             x=box["x"] + box["width"] / 2, y=box["y"] + box["height"] / 2)


try:
    tab = send("Target.createTarget", url=f"http://127.0.0.1:{server.server_port}")["targetId"]
    session["sessionId"] = send("Target.attachToTarget", targetId=tab, flatten=True)["sessionId"]
    wait_for(".menu")
    click(".menu .primary", 1, time.time())
    for early_clicks in [1, 2]:
        wait_for(".hold")
        paused_at = time.time()
        for kind in ["keyDown", "keyUp"]:
            send("Input.dispatchKeyEvent", type=kind, key="p", code="KeyP")
        wait_for(".guard:not(.unready) .pause")
        time.sleep(0.1)
        for count in range(1, early_clicks + 1):
            click(".pause .primary", count, paused_at + 0.9)
        assert shows(".pause"), "an early click that was heard late carried on"
        click(".pause .primary", early_clicks + 1, time.time())
        assert not shows(".pause"), "a later click did nothing, since it followed an early one"
finally:
    browser.stdin.close()
    browser.wait(30)
