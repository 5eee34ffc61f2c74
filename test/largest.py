#!/usr/bin/env python3
# Runs the largest investigation through the built server: 50 causes, 50 inspections, every vote,
# and a link between every two inspections. Then it fills another by "Neither on the rest".
import http.client, json, os, subprocess, time, uuid

MOST = 50
LOGIN = {"email": "admin@example.com", "password": "a-password"}


class Server:
    def __init__(self, program):
        settings = {"ADMIN_EMAIL": LOGIN["email"], "ADMIN_PASSWORD": LOGIN["password"], "DATA": "data"}
        self.process = subprocess.Popen([program], env=os.environ | settings, stderr=open("log", "a"))
        self.cookie, self.slowest = "", {}

    def __enter__(self):
        for _ in range(300):
            try:
                self.connection = http.client.HTTPConnection("127.0.0.1", int(os.environ["PORT"]))
                self.call("account/sign_in", **LOGIN)
                return self
            except ConnectionError:
                time.sleep(0.1)
        self.process.kill()
        raise SystemExit("The server didn't start.")

    def __exit__(self, *_):
        self.process.terminate()
        self.process.wait()
        for name, seconds in self.slowest.items():
            print(f"{name}: at most {seconds * 1000:.0f} ms")

    def call(self, name, status=200, **arguments):
        headers = {"content-type": "application/json", "cookie": self.cookie, "idempotency-key": str(uuid.uuid4())}
        start = time.monotonic()
        self.connection.request("POST", f"/_calls/{name}", json.dumps(arguments), headers)
        reply = self.connection.getresponse()
        body = reply.read()
        self.slowest[name] = max(self.slowest.get(name, 0), time.monotonic() - start)
        assert reply.status == status, (name, reply.status, body)
        self.cookie = self.cookie or reply.headers["set-cookie"].split(";")[0]
        return json.loads(body)


def item(kind, number):
    return {"kind": kind, "number": number, "wording": {"title": f"{kind} {number}", "detail": ""}}


# Inspection n is positive for n / 2 of the causes, so the last separates the most pairs.
def fill(server):
    id = server.call("investigations/open", wording={"title": "Gearbox"})
    numbers = range(1, MOST + 1)
    for kind in ["cause", "inspection"]:
        for number in numbers:
            server.call("listings/add", id=id, kind=kind, wording=item(kind, number)["wording"])
    for inspection in numbers:
        for cause in numbers:
            seen = {"cause": item("cause", cause), "inspection": item("inspection", inspection)}
            prediction = "positive" if 2 * cause <= inspection else "negative"
            server.call("votes/cast", id=id, seen=seen, prediction=prediction)
    return id


def order_and_begin(server, id):
    for later in range(2, MOST + 1):
        for earlier in range(1, later):
            server.call("order/link", id=id, later=later, earlier=earlier)
    assert server.call("order/link", 400, id=id, later=1, earlier=MOST)["message"].count("I") == MOST
    server.call("order/unlink", id=id, later=MOST, earlier=1)

    inspections = server.call("matrix/get", id=id)["inspections"]
    assert [(it["number"], it["worth"]) for it in inspections if it["is_recommended"]] == [(1, 25 * 25)]
    assert inspections[-1]["waits_for"] == list(range(1, MOST))

    preview = {"item": item("inspection", 1), "split": inspections[0]["split"], "missing_votes": 0}
    server.call("beginnings/begin", id=id, seen=preview)
    server.call("findings/enter", id=id, seen=item("inspection", MOST), outcome="positive", note="")
    assert server.call("record/lines", id=id)[-1]["text"].endswith("I47, I48 and I49.")
    assert server.call("investigations/list")[0]["next_inspections"] == []


# A press sends back the wording of 51 listings. JSON takes six bytes for a control character, which
# is the most that a browser sends for any.
def wordy(kind, number):
    wording = {"title": str(number).ljust(120, "\x01"), "detail": "\x01" * 4000}
    return item(kind, number) | {"wording": wording}


def fill_with_neither(server):
    id = server.call("investigations/open", wording={"title": "Tail rotor"})
    causes, inspections = ([wordy(kind, n) for n in range(1, MOST + 1)] for kind in ["cause", "inspection"])
    for listed in causes + inspections:
        server.call("listings/add", id=id, kind=listed["kind"], wording=listed["wording"])

    server.call("blanks/vote_neither", id=id, seen={"subject": causes[0], "others": inspections})
    server.call("blanks/vote_neither", 400, id=id, seen={"subject": inspections[0], "others": causes})
    for inspection in inspections:
        server.call("blanks/vote_neither", id=id, seen={"subject": inspection, "others": causes[1:]})

    columns = server.call("matrix/get", id=id)["inspections"]
    assert [cell["my_vote"] for it in columns for cell in it["cells"]] == ["neither"] * MOST * MOST


# The entry quotes both of the longest texts, on a record that already has over 1,300 entries.
def describe(server, id):
    saved = {"title": "Gearbox", "detail": ""}
    for letter in "😀🙂":
        was, wording = saved, {"title": letter * 120, "detail": letter * 4000}
        server.call("investigations/describe", id=id, change={"was": was, "now": wording})
        saved = wording
    entry = server.call("record/lines", id=id)[-1]["text"]
    assert f"“{was['title']}”" in entry and entry.endswith(was["detail"])


if __name__ == "__main__":
    with Server(os.environ["PROGRAM"]) as server:
        id = fill(server)
        order_and_begin(server, id)
        describe(server, id)
        fill_with_neither(server)
