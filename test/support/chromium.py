"""Serves the built site on the loopback address, and drives it in Chromium through a pipe."""
import contextlib, functools, http.server, json, os, select, shutil, signal, subprocess, tempfile
import threading, time


class Browser:
    def __init__(self, commands, replies, url, folder):
        self.commands, self.replies, self.url, self.folder = commands, replies, url, folder
        self.count, self.unread = 0, b""

    def send(self, method, session=None, **params):
        self.count += 1
        message = {"id": self.count, "method": method, "params": params}
        if session:
            message["sessionId"] = session
        os.write(self.commands, json.dumps(message).encode() + b"\0")
        while True:
            while b"\0" not in self.unread:
                assert select.select([self.replies], [], [], 30)[0], "the page froze for 30 s"
                more = os.read(self.replies, 1 << 16)
                assert more, "Chromium has gone"
                self.unread += more
            text, self.unread = self.unread.split(b"\0", 1)
            reply = json.loads(text)
            if reply.get("id") == self.count:
                assert "error" not in reply, reply
                return reply["result"]


class Tab:
    def __init__(self, browser):
        self.browser = browser
        target = browser.send("Target.createTarget", url="about:blank", newWindow=True)["targetId"]
        session = browser.send("Target.attachToTarget", targetId=target, flatten=True)["sessionId"]
        self.send = functools.partial(browser.send, session=session)
        self.load()

    def evaluate(self, script):
        reply = self.send("Runtime.evaluate", expression=script, returnByValue=True)
        assert "exceptionDetails" not in reply, reply
        return reply["result"].get("value")

    def wait_for(self, script, expected=True):
        deadline = time.monotonic() + 30
        while (found := self.evaluate(script)) != expected:
            assert time.monotonic() < deadline, f"{script} is {found!r}, and not {expected!r}"
            time.sleep(0.02)

    def expect_text(self, selector, expected):
        self.wait_for(f"{matches(selector)}.map(it => it.textContent).join(' ')", expected)

    def load(self):
        self.evaluate("window.isOld = true")
        self.send("Page.navigate", url=self.browser.url)
        self.wait_for("!window.isOld && document.querySelector('.sum') !== null")

    def click(self, label):
        button = f"{matches('button, .name')}.find(it => (it.ariaLabel ?? it.textContent) === {json.dumps(label)})"
        self.wait_for(f"{button} !== undefined && !{button}.disabled")
        self.evaluate(f"{button}.click()")

    def fill(self, selector, value):
        self.wait_for(f"{matches(selector)}.length > 0")
        self.evaluate(f"""{{
            const field = {matches(selector)}[0];
            field.value = {json.dumps(value)};
            for (const name of ['input', 'change']) field.dispatchEvent(new Event(name, {{ bubbles: true }}));
        }}""")

    def open_sheet(self, name, text):
        path = os.path.join(self.browser.folder, name)
        with open(path, "w") as file:
            file.write(text)
        field = self.send("Runtime.evaluate", expression=f"{matches('input[type=file]')}[0]")
        self.send("DOM.setFileInputFiles", files=[path], objectId=field["result"]["objectId"])


def matches(selector):
    return f"[...document.querySelectorAll({json.dumps(selector)})]"


class QuietFiles(http.server.SimpleHTTPRequestHandler):
    def log_message(self, *_):
        pass


@contextlib.contextmanager
def fresh_browser():
    files = functools.partial(QuietFiles, directory=os.environ["SITE"])
    server = http.server.ThreadingHTTPServer(("127.0.0.1", 0), files)
    threading.Thread(target=server.serve_forever, daemon=True).start()
    folder = tempfile.mkdtemp()

    # Chromium reads its commands from descriptor 3, and replies on 4.
    process = subprocess.Popen(
        ["sh", "-c", 'exec "$@" 3<&0 4>&1 </dev/null >/dev/null 2>&1', "sh",
         os.environ.get("CHROME_PATH", "chromium"), "--headless", "--no-sandbox",
         "--remote-debugging-pipe", f"--user-data-dir={folder}/profile"],
        stdin=subprocess.PIPE, stdout=subprocess.PIPE, start_new_session=True,
    )
    try:
        url = f"http://127.0.0.1:{server.server_port}/"
        yield Browser(process.stdin.fileno(), process.stdout.fileno(), url, folder)
    finally:
        os.killpg(process.pid, signal.SIGKILL)
        process.wait()
        server.shutdown()
        shutil.rmtree(folder, ignore_errors=True)
