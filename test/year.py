#!/usr/bin/env python3
"""Runs a year of work through the built server, with half of the days handed in late.

After a restart, each worker's pay has to match a count of every unit in work-date order. To time a
whole factory, set WORKERS.
"""
import datetime, http.client, json, os, random, re, subprocess, time
from decimal import Decimal

WORKERS = int(os.environ.get("WORKERS", 2))
STEPS = [(40, "32.00"), (150, "26.55"), (900, "22.10")]
STANDARD_RATE, BREAK_DAYS, PASSWORD = "18.50", 9, "a-password"


class Client:
    def __init__(self, email=None):
        self.cookie = ""
        if email:
            self.call("account/sign_in", email=email, password=PASSWORD)

    def call(self, export, **arguments):
        connection = http.client.HTTPConnection("127.0.0.1", int(os.environ["PORT"]))
        headers = {"content-type": "application/json", "cookie": self.cookie}
        connection.request("POST", f"/_calls/{export}", json.dumps(arguments), headers)
        reply = connection.getresponse()
        body = reply.read()
        connection.close()
        assert reply.status == 200, (export, reply.status, body)
        if cookies := reply.headers.get_all("set-cookie"):
            self.cookie = "; ".join(cookie.split(";")[0] for cookie in cookies)
        return json.loads(body)


def wait_for_log(pattern):
    for _ in range(600):
        if found := re.search(pattern, open("server.log", errors="replace").read()):
            return found
        time.sleep(0.1)
    raise TimeoutError(pattern)


def start_server():
    settings = {"ADMIN_EMAIL": "admin@example.com", "ADMIN_PASSWORD": PASSWORD, "SMTP": "log"}
    log = open("server.log", "w")
    server = subprocess.Popen(os.environ["PROGRAM"], env=os.environ | settings, stdout=log, stderr=log)
    wait_for_log(r"ready \d+")
    return server


def invite(admin, name):
    email = f"{name}@example.com"
    admin.call("people/invite", name=name, email=email, role="assembler")
    code = wait_for_log(rf'(?s)to "{email}".*?/reset#(\w+)')[1]
    Client().call("reset/set_password", code=code, password=PASSWORD)
    return Client(email)


def add_model(admin, name):
    steps = [{"units": units, "rate": float(rate)} for units, rate in STEPS]
    ladder = {"steps": steps, "standard_rate": float(STANDARD_RATE), "break_days": BREAK_DAYS}
    return admin.call("models/add", details={"name": name, "ladder": ladder})


def accept_all(admin):
    for pile in admin.call("review/queue")["piles"]:
        for sheet in pile["sheets"]:
            admin.call("review/accept", worker_id=pile["worker_id"], seen=sheet)


def pay_unit_by_unit(days):
    step_of_unit = [step for step, (units, _) in enumerate(STEPS) for _ in range(units)]
    rates = [Decimal(rate) for _, rate in STEPS] + [Decimal(STANDARD_RATE)]
    step_at = lambda built: step_of_unit[built] if built < len(step_of_unit) else len(STEPS)
    total, standings = 0, {}
    for date, model, units in sorted(days):
        built, last = standings.get(model, (0, date))
        if (date - last).days >= BREAK_DAYS:
            built = step_of_unit.index(max(step_at(built) - 1, 0))
        total += sum(rates[step_at(built + unit)] for unit in range(units))
        standings[model] = (built + units, date)
    return total


def work_for_a_year(admin):
    """Returns each worker's days, as (date, model, units)."""
    models = [add_model(admin, f"K{number}") for number in range(4)]
    workers = {f"w{number}": invite(admin, f"w{number}") for number in range(WORKERS)}
    blank = workers["w0"].call("sheets/day")
    today, draw = datetime.date.fromisoformat(blank["today"]), random.Random(1)
    work = {}
    for name in workers:
        dates = [today - datetime.timedelta(back) for back in draw.sample(range(365), 365)]
        work[name] = [(date, draw.choice(models), draw.choice([1, 7, 20, 45])) for date in dates]
    work["w0"][0] = (*work["w0"][0][:2], 9_999)

    for half in (0, 1):
        for name, worker in workers.items():
            for date, model, units in work[name][half::2]:
                entry = {"counts": [{"model_id": model, "units": units}], "note": ""}
                worker.call("sheets/hand_in", date=str(date), change={"was": blank["entry"], "now": entry})
            accept_all(admin)
    return work


def check_payroll(admin, work):
    paid = dict.fromkeys(work, 0)
    for month in {str(date)[:7] for date, _, _ in work["w0"]}:
        started = time.monotonic()
        for slip in admin.call("payroll/for_month", month=month)["payslips"]:
            paid[slip["worker"]] += Decimal(str(slip["totals"]["pay"]))
    print(f"A month's payroll for {WORKERS} workers took {time.monotonic() - started:.3f} s.")
    assert paid == {name: pay_unit_by_unit(days) for name, days in work.items()}, paid


server = start_server()
try:
    work = work_for_a_year(Client("admin@example.com"))
    server.kill()
    server.wait()
    server = start_server()
    check_payroll(Client("admin@example.com"), work)
finally:
    server.kill()
