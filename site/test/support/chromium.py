"""Serves the built site, and works it in Chromium through the DevTools protocol."""
import contextlib
import functools
import http.server
import json
import os
import pathlib
import shutil
import signal
import subprocess
import tempfile
import threading
import time

PATIENCE_SECONDS = 30

# Chromium is told that this is the loopback address too, but doesn't trust it as it does localhost.
INSECURE_HOST = "bells.test"


def wait_for(what, look, is_right=bool):
    deadline = time.monotonic() + PATIENCE_SECONDS
    while not is_right(seen := look()):
        if time.monotonic() > deadline:
            raise AssertionError(f"waited for {what}, and last saw {seen}")
        time.sleep(0.05)
    return seen


class QuietHandler(http.server.SimpleHTTPRequestHandler):
    def do_GET(self):
        if self.server.is_flowing.wait(PATIENCE_SECONDS) and not self.server.is_down:
            super().do_GET()

    def end_headers(self):
        self.send_header("Cache-Control", "no-store")
        super().end_headers()

    def log_message(self, *_):
        pass


@contextlib.contextmanager
def serving(folder):
    """The server drops each connection while `is_down`, and holds it until `is_flowing` is set."""
    handler = functools.partial(QuietHandler, directory=folder)
    with http.server.ThreadingHTTPServer(("127.0.0.1", 0), handler) as server:
        server.is_down, server.is_flowing = False, threading.Event()
        server.is_flowing.set()
        threading.Thread(target=server.serve_forever, daemon=True).start()
        try:
            yield server
        finally:
            server.shutdown()


def command_line(profile):
    names = [os.environ.get("CHROME_PATH", "chromium"), "chromium-browser", "google-chrome"]
    program = next(filter(None, map(shutil.which, names)), None)
    assert program, "Chromium isn't on PATH"
    return [
        program,
        "--headless",
        "--remote-debugging-pipe",
        "--disable-background-networking",
        "--no-proxy-server",
        # As for a visitor, sound can only start in answer to a click, a tap or a key.
        "--autoplay-policy=document-user-activation-required",
        f"--host-resolver-rules=MAP {INSECURE_HOST} 127.0.0.1",
        f"--user-data-dir={profile}",
        *(["--no-sandbox"] if os.environ.get("STET_NO_BROWSER_SANDBOX") else []),
    ]


@contextlib.contextmanager
def browsing(site):
    """Gives a browser that has never been used."""
    folder = tempfile.TemporaryDirectory(ignore_cleanup_errors=True)
    with serving(site) as server, folder as profile:
        browser = Browser(profile, server)
        try:
            yield browser
        finally:
            browser.quit()


def run_tests(names):
    """Gives each function whose name starts with test_ a browser of its own."""
    for name, test in list(names.items()):
        if name.startswith("test_"):
            print(name, flush=True)
            with browsing(os.environ["SITE"]) as browser:
                test(browser)


class Browser:
    def __init__(self, profile, server):
        self.profile, self.server, self.port, self.last_id = profile, server, server.server_port, 0
        self.start()

    def start(self, *options):
        # Chromium talks on descriptors 3 and 4, and quits when they close.
        shell = ["sh", "-c", 'exec "$@" 3<&0 4>&1 </dev/null >/dev/null 2>&1', "sh"]
        pipe = subprocess.PIPE
        command = [*shell, *command_line(self.profile), *options]
        self.process = subprocess.Popen(command, stdin=pipe, stdout=pipe, start_new_session=True)

    def restore(self, *fragments):
        """Starts a killed browser, and gives the tabs that it reopens at these fragments."""
        # A headless browser has no Restore button, so it's told that it was closed properly.
        path = pathlib.Path(self.profile, "Default", "Preferences")
        preferences = json.loads(path.read_text()) if path.exists() else {}
        preferences.setdefault("profile", {})["exit_type"] = "Normal"
        path.write_text(json.dumps(preferences))
        self.start("--restore-last-session")
        return [self.find_tab(fragment) for fragment in fragments]

    def find_tab(self, fragment):
        address = f"http://127.0.0.1:{self.port}/{fragment}"
        (target,) = wait_for(f"the tab {fragment}", lambda: [
            it["targetId"] for it in self.call("Target.getTargets")["targetInfos"]
            if it["url"] == address
        ])
        self.call("Target.activateTarget", targetId=target)
        tab = self.attach(target, address)
        wait_for("the page", lambda: tab.texts("h1"))
        return tab

    def quit(self):
        self.process.communicate()

    def kill(self):
        """None of its processes gets a chance to finish writing."""
        os.killpg(self.process.pid, signal.SIGKILL)
        self.quit()

    def call(self, method, session=None, **params):
        self.last_id += 1
        request = {"id": self.last_id, "method": method, "params": params}
        if session:
            request["sessionId"] = session
        self.process.stdin.write(json.dumps(request).encode() + b"\0")
        self.process.stdin.flush()
        while (reply := self.next_message()).get("id") != self.last_id:
            assert reply.get("method") != "Runtime.exceptionThrown", reply
        assert "result" in reply, reply
        return reply["result"]

    def next_message(self):
        message = bytearray()
        while (byte := self.process.stdout.read(1)) != b"\0":
            assert byte, "Chromium has quit"
            message += byte
        return json.loads(message)

    def open_tab(self, first_script="", host="127.0.0.1", fragment=""):
        target = self.call("Target.createTarget", url="about:blank")["targetId"]
        tab = self.attach(target, f"http://{host}:{self.port}/{fragment}")
        tab.call("Page.addScriptToEvaluateOnNewDocument", source=first_script)
        tab.load()
        return tab

    def attach(self, target, address):
        """The tab asks for less motion, so that a bell is cast at once."""
        session = self.call("Target.attachToTarget", targetId=target, flatten=True)["sessionId"]
        tab = Tab(functools.partial(self.call, session=session), address)
        tab.call("Page.enable")
        tab.call("Runtime.enable")
        screen = {"width": 1280, "height": 800, "deviceScaleFactor": 1, "mobile": False}
        tab.call("Emulation.setDeviceMetricsOverride", **screen)
        less_motion = {"name": "prefers-reduced-motion", "value": "reduce"}
        tab.call("Emulation.setEmulatedMedia", features=[less_motion])
        return tab


class Tab:
    def __init__(self, call, address):
        self.call, self.address = call, address

    def load(self):
        self.call("Page.navigate", url=self.address)
        wait_for("the page", lambda: self.texts("h1"))

    def reload(self):
        self.evaluate("document.querySelector('h1').remove()")
        self.call("Page.reload")
        wait_for("the page", lambda: self.texts("h1"))

    def evaluate(self, expression):
        answer = self.call("Runtime.evaluate", expression=expression, returnByValue=True)
        assert "exceptionDetails" not in answer, answer
        return answer["result"].get("value")

    def texts(self, selector):
        matches = f"document.querySelectorAll({json.dumps(selector)})"
        return self.evaluate(f"[...{matches}].map(it => it.textContent)")

    def middle_of_button(self, text):
        return wait_for(f"the button {text}", lambda: self.evaluate(f"""{{
            const isWanted = name => name?.startsWith({json.dumps(text)});
            const button = [...document.querySelectorAll("button")]
                .find(it => [it.textContent, it.ariaLabel].some(isWanted));
            button?.scrollIntoView({{ block: "center" }});
            const box = button?.getBoundingClientRect();
            box && {{ x: box.x + box.width / 2, y: box.y + box.height / 2 }};
        }}"""))

    def click(self, text):
        point = self.middle_of_button(text)
        for kind in ["mousePressed", "mouseReleased"]:
            self.call("Input.dispatchMouseEvent", type=kind, button="left", clickCount=1, **point)

    def mouse(self, kind, svg, x, y, buttons, pointer="mouse"):
        """The point is in the drawing's own units, and `buttons` has a bit for each that's down."""
        point = self.evaluate(f"""{{
            const matrix = document.querySelector({json.dumps(svg)}).getScreenCTM();
            const {{ x, y }} = new DOMPoint({x}, {y}).matrixTransform(matrix);
            ({{ x, y }});
        }}""")
        is_left = kind != "mouseMoved" or buttons & 1
        button = "left" if is_left else "right" if buttons else "none"
        event = {"type": kind, "button": button, "buttons": buttons, "pointerType": pointer}
        self.call("Input.dispatchMouseEvent", **event, **point)

    def tap(self, text):
        point = self.middle_of_button(text)
        self.call("Input.dispatchTouchEvent", type="touchStart", touchPoints=[point])
        self.call("Input.dispatchTouchEvent", type="touchEnd", touchPoints=[])

    def press(self, key):
        for kind in ["keyDown", "keyUp"]:
            self.call("Input.dispatchKeyEvent", type=kind, key=key)
