#!/usr/bin/env python3
# Prints notices from Chromium, with only the paper chosen, and measures what's on each sheet.
import base64, collections, json, os, pathlib, re, shutil, signal, subprocess, sys, zlib

PAPERS = {"A4": (8.27, 11.69), "Letter": (8.5, 11)}  # In inches.

# Chromium rounds a sheet to whole pixels, and one of those is about two of the notice's.
ROUNDING = 3

# The part of a notice that's on a sheet, in the notice's own pixels.
Window = collections.namedtuple("Window", "left top right bottom")


# Chromium's command line can't choose the paper, so this uses its DevTools protocol.
class Browser:
    def __enter__(self):
        command = "exec chromium --headless --no-sandbox --user-data-dir=profile"
        self.process = subprocess.Popen(
            command + " --remote-debugging-pipe 3<&0 4>&1 </dev/null >chromium.log 2>&1",
            shell=True, stdin=subprocess.PIPE, stdout=subprocess.PIPE)
        self.tab = {}
        target = self.call("Target.createTarget", url="about:blank")
        self.tab = self.call("Target.attachToTarget", **target, flatten=True)
        self.call("Page.enable")
        return self

    def __exit__(self, *_):
        self.process.stdin.close()  # Chromium quits when its pipe closes.
        self.process.wait()

    def receive(self):
        message = bytearray()
        while (byte := self.process.stdout.read(1)) != b"\0":
            assert byte, "Chromium stopped: " + pathlib.Path("chromium.log").read_text()
            message += byte
        return json.loads(message)

    def call(self, method, **params):
        request = {"id": 1, "method": method, "params": params, **self.tab}
        self.process.stdin.write(json.dumps(request).encode() + b"\0")
        self.process.stdin.flush()
        while "id" not in (reply := self.receive()):
            pass
        assert "result" in reply, reply
        return reply["result"]

    def open(self, path):
        self.call("Page.navigate", url=path.resolve().as_uri())
        self.call("Runtime.evaluate", awaitPromise=True, expression="""new Promise(done =>
            document.readyState == 'complete' ? done() : addEventListener('load', () => done()))""")

    def print(self, paper, landscape):
        width, height = PAPERS[paper]
        pdf = self.call("Page.printToPDF", paperWidth=width, paperHeight=height, landscape=landscape)
        return base64.b64decode(pdf["data"])


# Each sheet begins with its printable area, and then the scale and place of the notice's background.
SHEET = re.compile(rb"cm\nq\n(.+) re\nW\* n\nq\n(.+) cm\n(?:.*\n){2}0 0 (\d+) (\d+) re\nf\n")


def windows(pdf, size):
    found = []
    for stream in re.findall(rb"stream\n(.*?)\nendstream", pdf, re.S):
        if sheet := SHEET.search(zlib.decompressobj().decompress(stream)):
            assert (int(sheet[3]), int(sheet[4])) == size
            x, y, width, height = map(float, sheet[1].split())
            scale_x, _, _, scale_y, shift_x, shift_y = map(float, sheet[2].split())
            left, top = (x - shift_x) / scale_x, (y - shift_y) / scale_y
            found.append(Window(left, top, left + width / scale_x, top + height / scale_y))

    assert len(found) == pdf.count(b"/MediaBox"), "a sheet is blank, or couldn't be read"
    return found


# Saves the notice, and returns its width and height.
def draw(roster, path):
    subprocess.run([os.environ["PROGRAM"], "-o", path], input=roster.encode(), check=True)
    return tuple(map(int, re.search(r'viewBox="0 0 (\d+) (\d+)"', path.read_text()).groups()))


# Everyone offers a shift of their own, and has a line with the key for the next person's.
def in_a_circle(people, key):
    return "".join(
        f"shift: S{n}\nplaces: 2\nvolunteer: V{n}\noffers: S{n}\n{key}: S{(n + 1) % people}\n"
        for n in range(people))


if not shutil.which("chromium"):
    pathlib.Path(os.environ["SKIP_FILE"]).write_text("Chromium isn't installed")
    sys.exit()

signal.alarm(300)
rosters = {
    "march": (pathlib.Path(__file__).parent.parent / "examples/march.txt").read_text(),
    "no offers": "shift: Mon\nplaces: 1",
    "tall ring": in_a_circle(150, "accepts"),
    "tall panel": in_a_circle(150, "works"),
}

with Browser() as browser:
    for name, roster in rosters.items():
        path = pathlib.Path(name + ".svg")
        width, height = draw(roster, path)
        browser.open(path)
        for paper in PAPERS:
            for landscape in (False, True):
                sheets = windows(browser.print(paper, landscape), (width, height))
                case = f"{name}, {width} by {height}, on {paper}, {landscape=}: {sheets[:2]}"
                assert len(sheets) > 1 or not name.startswith("tall"), case

                # The notice is as wide as each sheet, so it's neither cut off nor shrunk further.
                # Each sheet goes on from where the one before ended, down to the notice's end.
                reached = 0
                for sheet in sheets:
                    assert abs(sheet.left) < ROUNDING and abs(sheet.right - width) < ROUNDING, case
                    assert abs(sheet.top - reached) < ROUNDING, case
                    reached = sheet.bottom
                assert reached > height - ROUNDING, case
