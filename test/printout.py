#!/usr/bin/env python3
# Prints matrices of several sizes from Chromium, on upright Letter paper, and reads the PDFs back.
# A scene can't do that, since its page isn't split into sheets.
import base64, collections, json, os, re, shutil, subprocess, sys, time, zlib

sys.dont_write_bytecode = True
from largest import MOST, Server

CHROMIUM = os.environ.get("CHROME_PATH") or shutil.which("chromium") or shutil.which("google-chrome")


# Speaks Chromium's DevTools protocol, over a pair of pipes.
class Browser:
    def __enter__(self):
        flags = ["--headless", "--remote-debugging-pipe", f"--user-data-dir={os.path.abspath('profile')}"]
        flags += ["--no-sandbox"] if os.environ.get("STET_NO_BROWSER_SANDBOX") or os.getuid() == 0 else []
        command = ["sh", "-c", 'exec "$@" 3<&0 4>&1 >chromium.log 2>&1', "sh", CHROMIUM, *flags]
        self.process = subprocess.Popen(command, stdin=subprocess.PIPE, stdout=subprocess.PIPE)
        self.sent, self.unread, self.session = 0, b"", {}
        target = self.send("Target.createTarget", url="about:blank")
        self.session = self.send("Target.attachToTarget", flatten=True, **target)
        return self

    def __exit__(self, *_):
        self.process.stdin.close()
        self.process.wait(60)

    def send(self, method, **params):
        self.sent += 1
        self.process.stdin.write(json.dumps({"id": self.sent, "method": method, "params": params} | self.session).encode() + b"\0")
        self.process.stdin.flush()
        while True:
            while b"\0" not in self.unread:
                self.unread += self.process.stdout.read1(1 << 20) or sys.exit("Chromium stopped.")
            message, self.unread = self.unread.split(b"\0", 1)
            if (reply := json.loads(message)).get("id") == self.sent:
                return reply["result"]

    def wait_for(self, condition):
        for _ in range(1200):
            if self.send("Runtime.evaluate", expression=condition)["result"].get("value"):
                return
            time.sleep(0.1)
        sys.exit(f"This never came true: {condition}")

    # A page's buttons are disabled until its script takes over, which is some time after it loads.
    def press(self, selector):
        button = f"document.querySelector('{selector}:enabled')"
        self.wait_for(f"{button} != null")
        self.send("Runtime.evaluate", expression=f"{button}.click()")

    def print(self, path):
        self.send("Page.navigate", url=os.environ["URL"] + path)
        self.wait_for(f"location.pathname == '{path}' && document.readyState == 'complete'")

        # A cell's votes only open once the page's script is running.
        for button, count in [(".cell", 1), ("[aria-label=Close]", 0)]:
            self.press(button)
            self.wait_for(f"document.querySelectorAll('dialog[open]').length == {count}")
        return base64.b64decode(self.send("Page.printToPDF", paperWidth=8.5, paperHeight=11)["data"])


# Some text on one line. It's measured in points, from the top left of the sheet to its baseline.
Run = collections.namedtuple("Run", "text left right y size")


# Gives each sheet's runs. It knows only as much of PDF as Chromium writes.
def read_sheets(pdf):
    objects = {int(number): body for number, body in re.findall(rb"(?s)(\d+) 0 obj\n(.*?)\nendobj\n", pdf)}
    linked = lambda body, key: objects[int(re.search(key + rb" \[?(\d+) 0 R", body)[1])]
    stream = lambda body: zlib.decompressobj().decompress(body.split(b"stream\n", 1)[1]).decode()

    def read_font(body):
        letters, widths = {}, collections.defaultdict(lambda: default_width)
        for line in stream(linked(body, b"/ToUnicode")).split("endcodespacerange")[1].splitlines():
            if codes := re.findall(r"<(\w+)>", line):
                for step in range(int(codes[-2], 16) - int(codes[0], 16) + 1):
                    text = int(codes[-1], 16) + step
                    letters[int(codes[0], 16) + step] = text.to_bytes(len(codes[-1]) // 2, "big").decode("utf-16-be")
        glyphs = linked(body, b"/DescendantFonts").decode()
        default_width = float(re.search(r"/DW ([\d.]+)", glyphs)[1])
        listed = glyphs.partition("/W [")[2]
        for first, each, last, width in re.findall(r"(\d+) (?:\[(.*?)\]|(\d+) ([\d.]+))", listed):
            widths.update(enumerate(map(float, each.split() or [width] * (int(last) - int(first) + 1)), int(first)))
        return letters, widths

    for page in (body for body in objects.values() if b"/Type /Page\n" in body):
        fonts = {name.decode(): read_font(objects[int(at)]) for name, at in re.findall(rb"/(F\d+) (\d+) 0 R", page)}
        runs, frames = [], [(1, -1, 0, 792)]  # A frame is two scales and an origin.
        for line in stream(linked(page, b"/Contents")).splitlines():
            for operands, operator in re.findall(r"(.*?) ?\b(q|Q|cm|Tf|Tm|Td|Tj)\b ?", line):
                scale_x, scale_y, origin_x, origin_y = frames[-1]
                match operator, operands.split():
                    case "q", _:
                        frames.append(frames[-1])
                    case "Q", _:
                        frames.pop()
                    case "cm", numbers:
                        a, _, _, d, e, f = map(float, numbers)
                        frames[-1] = (scale_x * a, scale_y * d, origin_x + scale_x * e, origin_y + scale_y * f)
                    case "Tf", [name, size]:
                        (letters, widths), points = fonts[name[1:]], float(size) * scale_x
                    case "Tm", numbers:
                        x, y = origin_x + scale_x * float(numbers[4]), origin_y + scale_y * float(numbers[5])
                        runs.append(Run("", x, x, y, points))
                    case "Td", [step, _]:
                        x += scale_x * float(step)
                    case "Tj", [digits]:
                        codes = [int(code, 16) for code in re.findall(r"\w{4}", digits)]
                        text = runs[-1].text + "".join(letters[code] for code in codes)
                        runs[-1] = runs[-1]._replace(text=text, right=x + sum(widths[code] for code in codes) * points / 1000)
        yield runs


BADGES = {"positive": "+ Positive", "negative": "− Negative", "neither": "○ Neither", None: "Awaiting votes"}


def vote_on(cause, inspection):
    return list(BADGES)[(cause * cause + 3 * inspection + cause * inspection // 5) % 4]


def open_investigation(server, titles):
    id = server.call("investigations/open", wording={"title": "Gearbox"})
    items = {kind: [] for kind in titles}
    for kind in titles:
        for number, title in enumerate(titles[kind], 1):
            items[kind].append({"kind": kind, "number": number, "wording": {"title": title, "detail": ""}})
            server.call("listings/add", id=id, kind=kind, wording=items[kind][-1]["wording"])
    for cause in items["cause"]:
        for inspection in items["inspection"]:
            if prediction := vote_on(cause["number"], inspection["number"]):
                server.call("votes/cast", id=id, seen={"cause": cause, "inspection": inspection}, prediction=prediction)
    return id


def check_legible(runs):
    for run in runs:
        assert run.size >= 7, f"This is too small: {run}"
        assert 0 <= run.left and run.right <= 612 and 0 <= run.y <= 792, f"This is off the paper: {run}"
        for other in runs:
            is_level = other is not run and 0 <= run.y - other.y < run.size * 0.9
            assert not is_level or min(run.right, other.right) - max(run.left, other.left) < 0.5, f"These overlap: {run}, {other}"


# Reads each cell as a person would, by the headings above it and beside it on the same sheet.
def read_cells(runs, titles, may_break):
    tags = {letter: [run for run in runs if re.fullmatch(letter + r"\d+", run.text)] for letter in "CI"}
    for letter, kind in [("C", "cause"), ("I", "inspection")]:
        for tag in tags[letter]:
            words = titles[kind][int(tag.text[1:]) - 1].split()
            after = [word for run in runs[runs.index(tag):][:40] for word in run.text.split()]
            glue = "" if may_break else " "
            assert glue.join(words) in glue.join(after), f"{tag.text}'s title is broken or missing: {after}"

    for cell in runs:
        for vote, badge in BADGES.items():
            if cell.text.endswith(badge.lstrip("+−○ ")):
                above = [tag for tag in tags["I"] if tag.y < cell.y and -5 < cell.left - tag.left < 25]
                beside = [tag for tag in tags["C"] if tag.y < cell.y + 15]
                assert above and beside, f"This has no cause or no inspection on its sheet: {cell}"
                cause, inspection = (int(max(found, key=lambda tag: tag.y).text[1:]) for found in [beside, above])
                yield cause, inspection, vote


def check(server, browser, causes, inspections, cause_title, inspection_title, may_break=False):
    titles = {
        "cause": [cause_title.format(number) for number in range(1, causes + 1)],
        "inspection": [inspection_title.format(number) for number in range(1, inspections + 1)],
    }
    pdf = browser.print(f"/investigations/{open_investigation(server, titles)}/predictions")
    open(f"{causes}-by-{inspections}.pdf", "wb").write(pdf)
    sheets, cells = list(read_sheets(pdf)), []
    for runs in sheets:
        check_legible(runs)
        cells += read_cells(runs, titles, may_break)
    expected = [(c, i, vote_on(c, i)) for c in range(1, causes + 1) for i in range(1, inspections + 1)]
    assert collections.Counter(cells) == collections.Counter(expected), f"{len(cells)} of {len(expected)} cells, or wrong ones"
    print(f"{causes} by {inspections}: {len(sheets)} sheets")


if __name__ == "__main__":
    if not CHROMIUM:
        open(os.environ["SKIP_FILE"], "w").write("Chromium wasn't found.")
        sys.exit()

    usual = ["Fatigue of the input pinion {}", "Check the tooth contact pattern {}"]
    wordy = "Elastohydrodynamic MICROSTRUCTURAL spectrophotometry of the electromagnetically demagnetized countershaft, {}"
    with Server(os.environ["PROGRAM"]) as server, Browser() as browser:
        name, value = server.cookie.split("=", 1)
        browser.send("Network.setCookie", name=name, value=value, url=os.environ["URL"])

        # The first is printed as if from a slow computer, where the page's script is late to start.
        browser.send("Emulation.setCPUThrottlingRate", rate=10)
        check(server, browser, 1, 1, *usual)
        browser.send("Emulation.setCPUThrottlingRate", rate=1)

        for size in [(12, 20), (3, 15), (MOST, MOST)]:
            check(server, browser, *size, *usual)
        check(server, browser, 30, 9, wordy, wordy)

        # Chromium doesn't repeat a heading that takes over a quarter of the sheet.
        tallest = "{} " + "WWWWWWW " * 14 + "WWWWW"
        check(server, browser, 25, 5, tallest, tallest)
        check(server, browser, 20, 4, "{}" + "W" * 118, "{}" + "W" * 118, may_break=True)
