#!/usr/bin/env python3
"""No pinch magnifies the built page. A page test can't read that, or pinch a trackpad."""
import functools, http.server, itertools, json, os, shutil, subprocess, tempfile, threading, time


class Chromium:
    """One tab, driven by the DevTools protocol, which Chromium reads on file 3 and writes on 4."""

    def __init__(self, profile):
        program = os.environ.get("CHROME_PATH") or shutil.which("chromium")
        self.process = subprocess.Popen(
            ["sh", "-c", 'exec "$@" 3<&0 4>&1 >/dev/null 2>&1', "sh", program, "--headless",
             "--no-sandbox", "--remote-debugging-pipe", f"--user-data-dir={profile}",
             "--enable-unsafe-webgpu", "--enable-features=Vulkan", "--use-vulkan=swiftshader",
             "--use-webgpu-adapter=swiftshader", "--use-angle=swiftshader"],
            stdin=subprocess.PIPE, stdout=subprocess.PIPE)
        self.ids, self.session = itertools.count(1), {}
        target = self.call("Target.createTarget", url="about:blank")
        self.session = self.call("Target.attachToTarget", flatten=True, **target)

    def call(self, method, **params):
        request = {"id": next(self.ids), "method": method, "params": params, **self.session}
        self.process.stdin.write(json.dumps(request).encode() + b"\0")
        self.process.stdin.flush()
        while True:
            message = bytearray()
            while (byte := self.process.stdout.read(1)) != b"\0":
                assert byte, "Chromium has gone"
                message += byte
            reply = json.loads(message)
            if reply.get("id") == request["id"]:
                assert "result" in reply, reply
                return reply["result"]

    def value(self, script):
        answer = self.call("Runtime.evaluate", expression=script, returnByValue=True)
        return answer["result"].get("value")

    def wait_for(self, selector):
        deadline = time.monotonic() + 120
        while not self.value(f"document.querySelector('{selector}') != null"):
            assert time.monotonic() < deadline, f"{selector} never came"
            time.sleep(0.1)

    def press(self, key):
        for kind in ["keyDown", "keyUp"]:
            self.call("Input.dispatchKeyEvent", type=kind, key=key)

    def pinch_by_fingers(self, x, y):
        for kind, reach in [("touchStart", 20), *(("touchMove", r) for r in range(30, 91, 20))]:
            points = [{"x": x - reach, "y": y, "id": 1}, {"x": x + reach, "y": y, "id": 2}]
            self.call("Input.dispatchTouchEvent", type=kind, touchPoints=points)
        self.call("Input.dispatchTouchEvent", type="touchEnd", touchPoints=[])

    def pinch_by_trackpad(self, x, y):
        self.call("Input.synthesizePinchGesture", x=x, y=y, scaleFactor=1.2,
                  gestureSourceType="mouse")


def check(tab, address):
    tab.call("Emulation.setDeviceMetricsOverride", width=390, height=844, deviceScaleFactor=1,
             mobile=True)
    tab.call("Emulation.setTouchEmulationEnabled", enabled=True, maxTouchPoints=2)

    # The GPU is drawn in software, so drawing is skipped.
    tab.call("Page.enable")
    tab.call("Page.addScriptToEvaluateOnNewDocument",
             source="GPURenderPassEncoder.prototype.draw = () => {}")
    tab.call("Page.navigate", url=address)
    tab.wait_for(".dock")
    for key in "pdw":
        tab.press(key)
    tab.wait_for(".companion")

    things = "main :is(button:not(.gate), input, section, header, p, dl)"
    places = tab.value(f"""[...document.querySelectorAll('{things}')]
        .map(thing => thing.getBoundingClientRect())
        .filter(box => box.width > 0)
        .map(box => [box.x + box.width / 2, box.y + box.height / 2])""")
    assert len(places) > 20, places
    for pinch in [tab.pinch_by_trackpad, tab.pinch_by_fingers]:
        for place in places:
            tab.press("0")
            tab.wait_for('[aria-label="Zoom out"][aria-disabled=true]')
            pinch(*place)
            scale = tab.value("visualViewport.scale")
            assert scale == 1, f"{pinch.__name__} at {place} magnified the page {scale} times"
            tab.wait_for('[aria-label="Zoom out"][aria-disabled=false]')


handler = functools.partial(http.server.SimpleHTTPRequestHandler, directory=os.environ["SITE"])
server = http.server.ThreadingHTTPServer(("127.0.0.1", 0), handler)
threading.Thread(target=server.serve_forever, daemon=True).start()
with tempfile.TemporaryDirectory(ignore_cleanup_errors=True) as profile:
    tab = Chromium(profile)
    try:
        check(tab, f"http://127.0.0.1:{server.server_port}/")
    finally:
        tab.process.terminate()
        tab.process.wait()
