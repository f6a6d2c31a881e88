#!/usr/bin/env python3
"""Runs the largest family that's allowed through the built server, and closes its box."""
import http.client, json, os, re, subprocess, time, uuid

cookie = ""


def call(export, status=200, **arguments):
    global cookie
    connection = http.client.HTTPConnection("127.0.0.1", int(os.environ["PORT"]), timeout=30)
    headers = {"content-type": "application/json", "idempotency-key": str(uuid.uuid4())}
    connection.request("POST", f"/_calls/{export}", json.dumps(arguments), headers | {"cookie": cookie})
    reply = connection.getresponse()
    body = reply.read()
    assert reply.status == status, (export, reply.status, body)
    if new_cookies := reply.headers.get_all("set-cookie"):
        cookie = "; ".join(line.split(";")[0] for line in new_cookies)
    return json.loads(body or "null")


def wait_for_log(pattern):
    for _ in range(300):
        if found := re.search(pattern, open("server.log").read()):
            return found
        time.sleep(0.1)
    raise TimeoutError(open("server.log").read())


def sign_up():
    account = {"name": "Luz", "email": "luz@example.com", "password": "a-password"}
    call("account/join", code=None, **account)
    call("account/join", code=wait_for_log(r"mail: +(\w+-\w+-\w+)\n")[1], **account)
    call("family/start", name="Santos family")


def reach_every_limit():
    settings = call("boxes/current")["settings"]
    largest = settings | {"space": 500, "surprise_room": 60}
    for wrong in [-1, 9.999, 1000000.01, "lots"]:
        refused = largest | {"limits": {"budget": wrong}}
        call("boxes/change_settings", 400, change={"was": settings, "now": refused})
    assert call("boxes/current")["settings"] == settings

    largest["limits"] = {"budget": 1_000_000, "per_child": 1_000_000}
    call("boxes/change_settings", change={"was": settings, "now": largest})

    listed = [{"name": f"Thing {n}", "size": 1, "price": 4166.66} for n in range(200)]
    things = [call("things/add", thing=thing) for thing in listed]
    assert "200 things" in call("things/add", 400, thing={"name": "More", "size": 1})["message"]
    for n in range(50):
        call("surprises/add", name=f"Surprise {n}", size=1, note="")
    assert "50 surprises" in call("surprises/add", 400, name="More", size=1, note="")["message"]

    for n in range(12):
        child_id = call("children/add_little_one", name=f"Child {n}")
        for thing_id in things[:20]:
            started = time.monotonic()
            call("wishes/add", child_id=child_id, thing_id=thing_id)
    print(f"The last wish took {(time.monotonic() - started) * 1000:.0f} ms.")


def buy_half_and_close():
    gifts = call("boxes/current")["gifts"]
    assert len(gifts) == 240
    for gift in gifts[:120]:
        call("shopping/set_bought", box_number=1, seen=gift, is_bought=True)
    bought = [gift | {"is_bought": True} for gift in gifts[:120]]
    call("sending/close", seen={"number": 1, "bought": bought, "surprises": []})
    assert [len(child["wishes"]) for child in call("boxes/current")["lists"]] == [10] * 12


def wish_into_a_box_full_of_purchases():
    """The most rounds of sharing: one wish pushes out each of 220 purchases, a round at a time."""
    things = [listed["id"] for listed in call("things/list")]
    latecomer, *others = call("boxes/current")["lists"]
    for wish in latecomer["wishes"]:
        call("wishes/remove", child_id=latecomer["child_id"], thing_id=wish["thing_id"])
    for child in others:
        for thing_id in things[-10:]:
            call("wishes/add", child_id=child["child_id"], thing_id=thing_id)

    box = call("boxes/current")
    for gift in box["gifts"]:
        call("shopping/set_bought", box_number=2, seen=gift, is_bought=True)
    full = box["settings"] | {"space": 280}
    call("boxes/change_settings", change={"was": box["settings"], "now": full})

    started = time.monotonic()
    call("wishes/add", child_id=latecomer["child_id"], thing_id=things[0])
    print(f"A wish into the full box took {(time.monotonic() - started) * 1000:.0f} ms.")
    assert [gift["is_bought"] for gift in call("boxes/current")["gifts"]] == [True] * 220


def overpay_for_everything():
    """Each purchase is corrected to the largest amount, so that the turns leave them all out."""
    slowest = 0
    for gift in call("boxes/current")["gifts"]:
        wish = {"child_id": gift["child_id"], "thing_id": gift["thing_id"]}
        change = {"was": gift["price"], "now": 1_000_000}
        started = time.monotonic()
        call("shopping/correct_price", box_number=2, change=change, **wish)
        slowest = max(slowest, time.monotonic() - started)
    print(f"The slowest correction took {slowest * 1000:.0f} ms.")

    gifts = call("boxes/current")["gifts"]
    call("sending/close", seen={"number": 2, "bought": gifts, "surprises": []})
    assert sum(gift["price"] for gift in call("sending/past_box", number=2)["gifts"]) == 220_000_000


def buy_everything_anyway():
    """With a budget of 0, all 240 wishes are left out. There's room for 220 of them."""
    box = call("boxes/current")
    penniless = box["settings"] | {"limits": {"budget": 0}}
    call("boxes/change_settings", change={"was": box["settings"], "now": penniless})
    left_out = []
    for child in box["lists"]:
        for listed in call("things/list")[:20]:
            wish = {"child_id": child["child_id"], "thing_id": listed["id"]}
            call("wishes/add", **wish)
            gift = wish | {key: listed["thing"][key] for key in ["name", "kind", "size", "price"]}
            left_out.append({"gift": gift | {"child_name": child["name"]}, "thing": listed["thing"]})

    slowest = 0
    for seen in left_out[:220]:
        started = time.monotonic()
        call("shopping/buy_anyway", box_number=3, seen=seen)
        slowest = max(slowest, time.monotonic() - started)
    print(f"The slowest wish to buy anyway took {slowest * 1000:.0f} ms.")

    refusal = call("shopping/buy_anyway", 400, box_number=3, seen=left_out[220])
    assert "leaves 0 L" in refusal["message"]
    bought = [(gift["child_id"], gift["thing_id"]) for gift in call("boxes/current")["gifts"]]
    assert bought == [(seen["gift"]["child_id"], seen["gift"]["thing_id"]) for seen in left_out[:220]]


with open("server.log", "w") as log:
    environment = os.environ | {"SMTP": "log", "DATA": "data"}
    server = subprocess.Popen([os.environ["PROGRAM"]], env=environment, stdout=log, stderr=log)
    try:
        wait_for_log(r"ready \d+")
        sign_up()
        reach_every_limit()
        buy_half_and_close()
        wish_into_a_box_full_of_purchases()
        overpay_for_everything()
        buy_everything_anyway()
    finally:
        server.terminate()
        server.wait()
