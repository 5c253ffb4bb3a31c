#!/usr/bin/env python3
# Takes the longest routine through a withdrawal, its repair and going back, on the built server. Its
# dance has 200 figures that can all follow each other, so there are as many pairs to choose from as
# can be. It fails if any call is refused or slow.
import http.client
import json
import os
import subprocess
import sys
import time
import uuid

# Each call takes some hundredths of a second, so this leaves room for a busy machine.
MAX_SECONDS = 3

HEAD = {"email": "head@example.com", "password": "a-long-password"}
NOTE = "\x01" * 500  # A browser sends no character in more bytes.
cookies = []
problems = []


def connect():
    return http.client.HTTPConnection("127.0.0.1", int(os.environ["PORT"]), timeout=60)


def wait_for_server():
    for _ in range(300):
        try:
            return connect().connect()
        except ConnectionRefusedError:
            time.sleep(0.1)
    sys.exit("The server didn't start.")


def call(export, **arguments):
    headers = {
        "Content-Type": "application/json",
        "Cookie": "; ".join(cookies),
        "Idempotency-Key": str(uuid.uuid4()),
        "Origin": f"http://127.0.0.1:{os.environ['PORT']}",
    }
    connection, began = connect(), time.monotonic()
    connection.request("POST", f"/_calls/{export}", json.dumps(arguments), headers)
    reply = connection.getresponse()
    body, seconds = reply.read(), time.monotonic() - began
    cookies.extend(it.split(";")[0] for it in reply.headers.get_all("Set-Cookie", []))
    if reply.status != 200 or seconds > MAX_SECONDS:
        problems.append(f"{export} answered {reply.status} after {seconds:.1f} s")
    return json.loads(body)


def add_figure(name, beats):
    stance = {"foot": "left", "hold": "closed"}
    pattern = {"level": "bronze", "beats": beats, "start": stance, "end": stance}
    details = {"name": name, "pattern": pattern, "note": NOTE}
    return call("syllabus/add", dance="jive", details=details)


def release(figure_ids, cue=NOTE[:120]):
    routine_id = call("drafts/start", dance="jive", heading={"title": "Marathon"})
    entries = [{"id": i, "figure_id": it, "cue": cue} for i, it in enumerate(figure_ids)]
    call("drafts/arrange", id=routine_id, change={"insert": [entries, None]})
    call("releases/release", seen=call("drafts/open", id=routine_id))
    return routine_id


def choice(start, end, figure_ids, dropped_cues):
    stretch = {"start": start, "end": end}
    return {"stretch": stretch, "figure_ids": figure_ids, "dropped_cues": dropped_cues}


def ask_everything(routine_id, figure_id):
    for name in ["drafts", "people", "practice", "repairs", "routines", "syllabus"]:
        call(f"{name}/list")
    call("repairs/count")
    call("repairs/impact", figure_id=figure_id)
    call("syllabus/profile", id=figure_id)
    call("drafts/open", id=routine_id)
    call("routines/open", id=routine_id)


def play():
    call("account/sign_in", **HEAD)
    for i in range(198):
        add_figure(f"Kick {i}", 4)
    lost, spare = add_figure("Whip", 8), add_figure("Windmill", 8)
    for _ in range(20):
        routine_id = release([lost] * 100)
    ask_everything(routine_id, lost)

    call("syllabus/withdraw", seen=call("syllabus/profile", id=lost)["figure"], reason=NOTE)
    ask_everything(routine_id, lost)

    choices = [choice(i, i + 1, [spare], dropped_cues=[i] if i >= 50 else []) for i in range(100)]
    call("repairs/apply", seen=call("routines/open", id=routine_id), choices=choices)

    call("syllabus/reinstate", seen=call("syllabus/profile", id=lost)["figure"])
    for figure_id in [lost, spare]:
        call("releases/go_back", seen=call("releases/previous", id=routine_id))
        if [it["id"] for it in call("routines/open", id=routine_id)["danced"]] != [figure_id] * 100:
            problems.append("Going back didn't give the previous release.")

    # Nothing replaces one of these or two, so the warning searches every stretch.
    lost, spare = add_figure("Flick", 21), add_figure("Long Flick", 63)
    for _ in range(20):
        routine_id = release([lost] * 99, cue=NOTE[:38])
    if len(call("repairs/impact", figure_id=lost)["wider"]) != 20:
        problems.append("The warning doesn't say that 20 routines need a wider repair.")

    call("syllabus/withdraw", seen=call("syllabus/profile", id=lost)["figure"], reason=NOTE)
    choices = [choice(i, i + 3, [spare], dropped_cues=[]) for i in range(0, 99, 3)]
    call("repairs/apply", seen=call("routines/open", id=routine_id), choices=choices)


settings = {"ADMIN_EMAIL": HEAD["email"], "ADMIN_PASSWORD": HEAD["password"], "SMTP": "log"}
server = subprocess.Popen(
    [os.environ["PROGRAM"]], env=os.environ | settings, stderr=subprocess.DEVNULL
)
try:
    wait_for_server()
    play()
finally:
    server.terminate()
    server.wait()
    print("\n".join(problems))

sys.exit(1 if problems else 0)
