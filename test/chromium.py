"""Plays the built site in Chromium, for the scripts beside this file."""
import functools, http.server, json, os, shutil, signal, subprocess, sys, tempfile, threading, time

PATIENCE_SECONDS = 30

HELPERS = """
window.button = name => [...document.querySelectorAll("button")]
  .find(it => (it.ariaLabel ?? it.textContent.trim()) === name);
window.shows = text => document.body.textContent.includes(text);
"""


class Tab:
    """Chromium's one tab, driven through the DevTools protocol on file descriptors 3 and 4."""

    def __init__(self, chromium, profile, flags):
        self.process = subprocess.Popen(
            ["sh", "-c", 'exec "$@" 3<&0 4>&1 </dev/null >/dev/null 2>&1', "sh", chromium,
             "--headless", "--no-sandbox", "--mute-audio", "--disable-background-networking",
             "--window-size=1280,800", "--remote-debugging-pipe", f"--user-data-dir={profile}",
             *flags],
            stdin=subprocess.PIPE, stdout=subprocess.PIPE, start_new_session=True)
        self.last_id, self.unread, self.session = 0, b"", {}

    def open(self):
        target = self.send("Target.createTarget", url="about:blank")
        self.session = self.send("Target.attachToTarget", flatten=True, **target)
        self.send("Page.enable")
        self.send("Page.addScriptToEvaluateOnNewDocument", source=HELPERS)

    def close(self):
        os.killpg(self.process.pid, signal.SIGKILL)
        self.process.wait()

    def send(self, method, **params):
        self.last_id += 1
        request = {"id": self.last_id, "method": method, "params": params, **self.session}
        self.process.stdin.write(json.dumps(request).encode() + b"\0")
        self.process.stdin.flush()
        while True:
            while b"\0" not in self.unread:
                self.unread += self.process.stdout.read1() or sys.exit("Chromium has stopped.")
            text, self.unread = self.unread.split(b"\0", 1)
            reply = json.loads(text)
            if reply.get("id") == self.last_id:
                return reply.get("result", {})

    def run(self, script):
        reply = self.send("Runtime.evaluate", expression=script, userGesture=True, awaitPromise=True)
        return reply.get("result", {}).get("value")

    def wait_for(self, what, condition):
        deadline = time.monotonic() + PATIENCE_SECONDS
        while self.run(condition) is not True:
            if time.monotonic() > deadline:
                sys.exit(f"Expected {what}. {self.run('window.report?.()') or ''}")
            time.sleep(0.1)

    def click(self, name):
        self.wait_for(f"a button for {name}", f"button('{name}') !== undefined")
        self.run(f"button('{name}').click()")

    def visit(self, address, first_script):
        self.send("Page.addScriptToEvaluateOnNewDocument", source=first_script)
        self.send("Page.navigate", url=address)


class QuietHandler(http.server.SimpleHTTPRequestHandler):
    def log_message(self, *_):
        pass


def play(steps, flags=()):
    """Serves the built site, and calls `steps` with a blank tab and the site's address."""
    chromium = os.environ.get("CHROME_PATH") or os.environ.get("CHROME") or shutil.which("chromium")
    if not chromium:
        with open(os.environ["SKIP_FILE"], "w") as reason:
            reason.write("Chromium wasn't found.")
        return

    signal.signal(signal.SIGALRM, lambda *_: sys.exit("Chromium stopped answering."))
    signal.alarm(300)
    handler = functools.partial(QuietHandler, directory=os.environ["SITE"])
    server = http.server.ThreadingHTTPServer(("127.0.0.1", 0), handler)
    threading.Thread(target=server.serve_forever, daemon=True).start()
    with tempfile.TemporaryDirectory(ignore_cleanup_errors=True) as profile:
        tab = Tab(chromium, profile, flags)
        try:
            tab.open()
            steps(tab, f"http://127.0.0.1:{server.server_port}/")
        finally:
            tab.close()
