"""Drives the built page in Chromium, for what a page test can't do to a browser."""
import functools, http.server, json, os, shutil, signal, subprocess, threading

# The page's frames come only when they're asked for, so a game is quick and stays where it's left.
FRAMES = """
let now = 0, waiting = [];
window.requestAnimationFrame = callback => waiting.push(callback);
window.settle = (ms = 0) => new Promise(done => setTimeout(done, ms));
window.until = async found => {
  for (let tries = 0; tries < 1000; tries++) {
    if (found()) return found();
    await settle(20);
  }
  throw new Error("it never came");
};
window.element = selector => until(() => document.querySelector(selector));
window.playUntil = async (isThere, frameMs = 100) => {
  for (let frames = 0; !isThere(); frames++) {
    if (frames > 2000) throw new Error("the band isn't playing");
    now += frameMs;
    for (const callback of waiting.splice(0)) callback(now);
    await settle();
  }
};
"""


class Handler(http.server.SimpleHTTPRequestHandler):
    def log_message(self, *args):
        pass


def serve(site):
    """Serves a folder until the script ends, and returns its address."""
    handler = functools.partial(Handler, directory=site)
    server = http.server.ThreadingHTTPServer(("127.0.0.1", 0), handler)
    threading.Thread(target=server.serve_forever, daemon=True).start()
    return f"http://127.0.0.1:{server.server_port}/"


class Browser:
    """A browser with one tab, which is killed at the end of a `with`."""

    def __init__(self, profile):
        program = os.environ.get("CHROME_PATH") or shutil.which("chromium") or "google-chrome"
        flags = ["--headless", "--disable-gpu", "--mute-audio", "--remote-debugging-pipe"]
        if os.geteuid() == 0:
            flags.append("--no-sandbox")  # Chromium won't start as root with its sandbox.
        # Chromium takes its commands on descriptor 3, and answers on 4.
        self.process = subprocess.Popen(
            ["sh", "-c", 'exec "$@" 3<&0 4>&1 >/dev/null', "sh", program, *flags,
             f"--user-data-dir={profile}"],
            stdin=subprocess.PIPE, stdout=subprocess.PIPE, stderr=subprocess.DEVNULL,
            start_new_session=True,
        )
        self.sent, self.unread, self.tab = 0, b"", {}

    def __enter__(self):
        target = self.call("Target.createTarget", url="about:blank")
        self.tab = self.call("Target.attachToTarget", flatten=True, **target)
        self.call("Page.enable")
        self.call("Page.addScriptToEvaluateOnNewDocument", source=FRAMES)
        return self

    def __exit__(self, *failure):
        if self.process.poll() is None:
            os.killpg(self.process.pid, signal.SIGKILL)
        self.process.wait()

    def close(self):
        """Quits in the ordinary way, so that everything reaches the disk."""
        self.tab = {}
        self.call("Browser.close")
        self.process.wait()

    def call(self, method, **params):
        self.sent += 1
        command = {"id": self.sent, "method": method, "params": params, **self.tab}
        self.process.stdin.write(json.dumps(command).encode() + b"\0")
        self.process.stdin.flush()
        while True:
            while b"\0" not in self.unread:
                more = self.process.stdout.read1()
                assert more, "Chromium has gone"
                self.unread += more
            text, self.unread = self.unread.split(b"\0", 1)
            reply = json.loads(text)
            if reply.get("id") == self.sent:
                assert "error" not in reply, reply
                return reply["result"]

    def run(self, script):
        """Returns what an expression comes to in the page. It can use `await`."""
        call = f"(async () => {script})()"
        reply = self.call("Runtime.evaluate", expression=call, awaitPromise=True, returnByValue=True)
        assert "exceptionDetails" not in reply, (script, reply["result"]["description"])
        return reply["result"].get("value")

    def visit(self, address):
        self.call("Page.navigate", url=address)
        self.text("#baton")

    def text(self, selector):
        return self.run(f"(await element({selector!r})).textContent")

    def wait_for_text(self, selector, text):
        self.run(f"until(() => document.querySelector({selector!r})?.textContent == {text!r})")

    def click(self, selector):
        self.run(f"{{ (await element({selector!r})).click(); await settle() }}")

    def play_to(self, tick, length=128):
        """Lets the band play on into this tick, of a ceremony that lasts for `length`."""
        position = f"parseFloat(document.querySelector('.now').getAttribute('x1')) * {length / 100}"
        self.run(f"playUntil(() => {position} > {tick + 0.02})")

    def switch(self, name, tick, length=128):
        self.play_to(tick, length)
        self.click(f'[aria-label="Ribbon of {name}"]')

    def play_to_paper(self):
        self.run("playUntil(() => document.querySelector('.newspaper'))")
