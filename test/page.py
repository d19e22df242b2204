"""Drives the built page in Chromium, for the scripts that time it."""
import fcntl, functools, http.server, json, os, select, shutil, signal, subprocess, sys, tempfile
import threading, time


class Files(http.server.SimpleHTTPRequestHandler):
    def log_message(self, *_):
        pass


class Page:
    def __enter__(self):
        files = functools.partial(Files, directory=os.environ["SITE"])
        self.server = http.server.ThreadingHTTPServer(("127.0.0.1", 0), files)
        threading.Thread(target=self.server.serve_forever, daemon=True).start()
        self.profile = tempfile.TemporaryDirectory(ignore_cleanup_errors=True)
        self.start_browser()
        self.session, self.calls, self.unread = None, 0, b""
        tab = self.call("Target.createTarget", url=f"http://127.0.0.1:{self.server.server_port}/")
        self.session = self.call("Target.attachToTarget", flatten=True, **tab)["sessionId"]
        for _ in range(600):
            if self.texts(".edits"):
                break
            time.sleep(0.1)
        self.call("Performance.enable", timeDomain="threadTicks")
        return self

    def __exit__(self, *_):
        os.killpg(self.browser.pid, signal.SIGKILL)
        self.browser.wait()
        self.server.shutdown()
        self.profile.cleanup()

    def start_browser(self):
        # Chromium reads commands from descriptor 3, and answers on 4.
        (commands, self.commands), (self.answers, answers) = os.pipe(), os.pipe()
        ends = [fcntl.fcntl(end, fcntl.F_DUPFD, 10) for end in (commands, answers)]
        flags = ["--headless", "--remote-debugging-pipe", f"--user-data-dir={self.profile.name}"]
        if os.environ.get("STET_NO_BROWSER_SANDBOX") == "1":
            flags.append("--no-sandbox")
        chromium = os.environ.get("CHROME_PATH") or shutil.which("chromium") or "google-chrome"
        self.browser = subprocess.Popen(
            ["bash", "-c", f'exec "$@" 3<&{ends[0]} 4>&{ends[1]}', "-", chromium, *flags],
            pass_fds=ends, stderr=subprocess.DEVNULL, start_new_session=True)

    def call(self, method, **params):
        self.calls += 1
        command = {"id": self.calls, "method": method, "params": params}
        if self.session:
            command["sessionId"] = self.session
        os.write(self.commands, json.dumps(command).encode() + b"\0")
        while True:
            while b"\0" not in self.unread:
                if not select.select([self.answers], [], [], 120)[0]:
                    sys.exit("The page has been frozen for two minutes.")
                self.unread += os.read(self.answers, 1 << 20)
            answer, self.unread = self.unread.split(b"\0", 1)
            answer = json.loads(answer)
            if answer.get("id") == self.calls:
                return answer["result"]

    def run(self, code):
        done = self.call("Runtime.evaluate", expression=code, returnByValue=True, awaitPromise=True)
        assert "exceptionDetails" not in done, done
        return done["result"].get("value")

    def texts(self, selector):
        return self.run(f"[...document.querySelectorAll({selector!r})].map(it => it.textContent)")

    def seconds_busy(self):
        """The page's own time on the processor, which a busy machine doesn't add much to."""
        metrics = self.call("Performance.getMetrics")["metrics"]
        return next(it["value"] for it in metrics if it["name"] == "TaskDuration")

    def use(self, label, code):
        """Runs the code on a control, and returns the seconds that the page took to draw again."""
        start = self.seconds_busy()
        self.run(f"""{{
            const it = [...document.querySelectorAll("button, input, textarea")]
                .find(it => (it.ariaLabel ?? it.textContent) == {label!r})
            {code}
            new Promise(done => requestAnimationFrame(() => setTimeout(done, 300)))
        }}""")
        return self.seconds_busy() - start

    def click(self, label):
        return self.use(label, "it.click()")

    def type(self, label, text):
        event = 'new Event("input", {bubbles: true})'
        return self.use(label, f"it.value = {json.dumps(text)}; it.dispatchEvent({event})")

    def compare(self, live, proposed):
        self.click("Paste")
        self.type("Live tables", live)
        self.type("Proposed tables", proposed)
        return self.click("Compare")
