#!/usr/bin/env python3
"""Runs a year of work through the built server, with half of the days handed in late.

A sheet has up to three models. Some are returned, and then put right, withdrawn or left, and the
rates change before the late half is accepted, which reaches only its last month. The first six
months are closed before that half too, and some days are amended after each half. After a restart,
the closed months have to be as they were, and each worker's pay has to match their own earnings,
and a count of every unit in work-date order. To time a whole factory, set WORKERS.

Last, 200 more workers each hand in a very long sheet, and one request accepts them all.
"""
import collections, datetime, http.client, json, os, random, re, subprocess, time
from decimal import Decimal

WORKERS = int(os.environ.get("WORKERS", 2))
PASSWORD = "a-password"

Ladder = collections.namedtuple("Ladder", "steps standard_rate break_days")
FIRST_RATES = Ladder([(40, "32.00"), (150, "26.55"), (900, "22.10")], "18.50", 9)
LATER_RATES = Ladder([(25, "41.01"), (400, "19.99")], "17.35", 5)


class Client:
    def __init__(self, email=None):
        self.cookie = ""
        if email:
            self.call("account/sign_in", email=email, password=PASSWORD)

    def call(self, export, **arguments):
        connection = http.client.HTTPConnection("127.0.0.1", int(os.environ["PORT"]))
        headers = {"content-type": "application/json", "cookie": self.cookie}
        connection.request("POST", f"/_calls/{export}", json.dumps(arguments), headers)
        reply = connection.getresponse()
        body = reply.read()
        connection.close()
        assert reply.status == 200, (export, reply.status, body)
        if cookies := reply.headers.get_all("set-cookie"):
            self.cookie = "; ".join(cookie.split(";")[0] for cookie in cookies)
        return json.loads(body)


def wait_for_log(pattern):
    for _ in range(6_000):
        if found := re.search(pattern, open("server.log", errors="replace").read()):
            return found
        time.sleep(0.01)
    raise TimeoutError(pattern)


def start_server():
    settings = {"ADMIN_EMAIL": "admin@example.com", "ADMIN_PASSWORD": PASSWORD, "SMTP": "log"}
    log = open("server.log", "w")
    server = subprocess.Popen(os.environ["PROGRAM"], env=os.environ | settings, stdout=log, stderr=log)
    wait_for_log(r"ready \d+")
    return server


def invite(admin, name):
    email = f"{name}@example.com"
    admin.call("people/invite", name=name, email=email, role="assembler")
    code = wait_for_log(rf'(?s)to "{email}".*?/reset#(\w+)')[1]
    Client().call("reset/set_password", code=code, password=PASSWORD)
    return Client(email)


def details(name, ladder):
    steps = [{"units": units, "rate": float(rate)} for units, rate in ladder.steps]
    rates = {"steps": steps, "standard_rate": float(ladder.standard_rate), "break_days": ladder.break_days}
    return {"name": name, "ladder": rates}


def hand_in(worker, date, counts):
    was = worker.call("sheets/day", date=str(date))["entry"]
    entry = {"counts": [{"model_id": model, "units": units} for model, units in counts.items()], "note": ""}
    worker.call("sheets/hand_in", date=str(date), change={"was": was, "now": entry})


def waiting_sheets(admin):
    return [(pile["worker_id"], sheet) for pile in admin.call("review/queue")["piles"] for sheet in pile["work"]]


def pay_unit_by_unit(days):
    total, standings = 0, {}
    for date, model, units, ladder in sorted(days):
        step_of_unit = [step for step, (size, _) in enumerate(ladder.steps) for _ in range(size)]
        rates = [Decimal(rate) for _, rate in ladder.steps] + [Decimal(ladder.standard_rate)]
        step_at = lambda built: step_of_unit[built] if built < len(step_of_unit) else len(ladder.steps)
        built, last = standings.get(model, (0, date))
        if (date - last).days >= ladder.break_days:
            built = step_of_unit.index(max(step_at(built) - 1, 0))
        total += sum(rates[step_at(built + unit)] for unit in range(units))
        standings[model] = (built + units, date)
    return total


def return_some(admin, worker, sheets):
    """Returns every tenth waiting sheet, and changes `sheets` to what's waiting in the end."""
    # Latest first, so that a return doesn't change the figures of those still to be returned.
    for number, (worker_id, sheet) in enumerate(waiting_sheets(admin)[::-10]):
        admin.call("review/send_back", worker_id=worker_id, seen=sheet, reason="Count again.")
        date = datetime.date.fromisoformat(sheet["date"])
        counts = sheets.pop(date)
        if number % 3 == 0:
            sheets[date] = {model: units // 2 + 1 for model, units in counts.items()}
            hand_in(worker, date, sheets[date])
        elif number % 3 == 1:
            worker.call("sheets/withdraw", date=str(date), seen=worker.call("sheets/day", date=str(date))["entry"])


def amend_some(admin, worker, worker_id, days, ladders, kept, draw):
    """Has 20 amendments accepted, and returns the days as they then stand.

    `kept` has the ladder of each (date, model) that has ever been accepted.
    """
    dates = sorted({day[0] for day in days})
    for date in [dates[0]] * 3 + draw.sample(dates, 17):
        kept.update({(day[0], day[1]): day[3] for day in days})
        counts = {model: draw.choice([0, 0, 0, 3, 50, 9_999]) for model in ladders}
        built = {model: units for model, units in counts.items() if units}
        if built == {day[1]: day[2] for day in days if day[0] == date}:
            continue
        which = {"worker_id": worker_id, "date": str(date)}
        entry = {"counts": [{"model_id": model, "units": units} for model, units in counts.items()], "reason": "错" * 300}
        worker.call("amendments/write", **which, change={"was": worker.call("amendments/day", **which)["entry"], "now": entry})
        [(_, amendment)] = waiting_sheets(admin)
        admin.call("review/accept", worker_id=worker_id, seen=amendment)

        days = sorted(day for day in days if day[0] != date)
        for model, units in built.items():
            of_later_days = (day[3] for day in days if day[0] > date and day[1] == model)
            days.append((date, model, units, kept.get((date, model)) or next(of_later_days, ladders[model])))
    return days


def months_up_to(today):
    return sorted({str(today - datetime.timedelta(back))[:7] for back in range(365)})


def close(admin, month):
    """Returns the month's payslips as they were closed."""
    payroll = admin.call("payroll/for_month", month=month)
    started = time.monotonic()
    admin.call("payroll/close", seen=payroll["accepted"])
    print(f"Closing {month} took {time.monotonic() - started:.3f} s.")
    return payroll["payslips"]


def work_for_a_year(admin):
    """Returns each worker's accepted days, as (date, model, units, ladder), and the closed months."""
    names = {admin.call("models/add", details=details(f"K{n}", FIRST_RATES)): f"K{n}" for n in range(4)}
    ladders = dict.fromkeys(names, FIRST_RATES)
    workers = {f"w{number}": invite(admin, f"w{number}") for number in range(WORKERS)}
    today, draw = datetime.date.fromisoformat(workers["w0"].call("sheets/day")["today"]), random.Random(1)
    early = {name: draw.sample(range(30, 365), 183) for name in workers}
    days_back = {name: (early[name], [n for n in draw.sample(range(365), 365) if n not in early[name]]) for name in workers}
    draw_counts = lambda: {
        model: draw.choice([1, 7, 20, 45]) for model in draw.sample(list(names), draw.choice([1, 1, 2, 3]))
    }
    work, kept = {name: [] for name in workers}, {name: {} for name in workers}

    for half in (0, 1):
        for name, worker in workers.items():
            sheets = {today - datetime.timedelta(back): draw_counts() for back in days_back[name][half]}
            for date, counts in sheets.items():
                hand_in(worker, date, counts)
            return_some(admin, worker, sheets)

            if name == "w0" and half == 0:
                largest = next(iter(sheets))
                sheets[largest] = dict.fromkeys(sheets[largest], 9_999)
                hand_in(worker, largest, sheets[largest])
            if name == "w0" and half == 1:
                for model in list(names)[:2]:
                    was = admin.call("models/one", id=model)["details"]
                    admin.call("models/update", id=model, change={"was": was, "now": details(names[model], LATER_RATES)})
                    ladders[model] = LATER_RATES

            for worker_id, sheet in waiting_sheets(admin):
                admin.call("review/accept", worker_id=worker_id, seen=sheet)
            accepted = sorted(work[name])
            for date, counts in sheets.items():
                for model, units in counts.items():
                    of_later_days = (day[3] for day in accepted if day[0] > date and day[1] == model)
                    work[name].append((date, model, units, next(of_later_days, ladders[model])))
            work[name] = amend_some(admin, worker, worker_id, work[name], ladders, kept[name], draw)
        if half == 0:
            closed = {month: close(admin, month) for month in months_up_to(today)[:6]}
    return work, closed


def check_payroll(admin, work, closed):
    today = datetime.date.fromisoformat(admin.call("payroll/for_month")["today"])
    paid, to_pay = dict.fromkeys(work, 0), dict.fromkeys(work, 0)
    for month in sorted(closed.keys() | set(months_up_to(today))):
        started = time.monotonic()
        payslips = admin.call("payroll/for_month", month=month)["payslips"]
        took = time.monotonic() - started
        assert month not in closed or payslips == closed[month], month
        for slip in payslips:
            to_pay[slip["worker"]] += Decimal(str(slip["balance"]["to_pay"]))
            paid[slip["worker"]] += Decimal(str(slip["totals"]["pay"]))
            statement = admin.call("earnings/statement", worker_id=slip["worker_id"], month=month)
            assert slip["totals"] == statement["totals"], (slip, statement["totals"])
            assert slip["balance"] == statement["balance"], (slip, statement["balance"])
    print(f"A month's payroll for {WORKERS} workers took {took:.3f} s.")
    assert paid == {name: pay_unit_by_unit(days) for name, days in work.items()}, paid
    for slip in admin.call("payroll/for_month", month="9999-12")["payslips"]:
        assert to_pay[slip["worker"]] + Decimal(str(slip["balance"]["brought_forward"])) == paid[slip["worker"]], slip


def accept_a_large_day(admin):
    ladder = Ladder([(1_000, f"{90 - step}.99") for step in range(6)], "18.55", 30)
    models = [admin.call("models/add", details=details(f"{number:机>60}", ladder)) for number in range(20)]
    today = datetime.date.fromisoformat(admin.call("payroll/for_month")["today"])
    for number in range(200):
        hand_in(invite(admin, f"x{number}"), today, dict.fromkeys(models, 9_999))
    seen = dict(waiting_sheets(admin))
    started = time.monotonic()
    tally = admin.call("review/accept_day", date=str(today), seen=seen)
    print(f"Accepting {len(json.dumps(seen)):,} bytes of sheets took {time.monotonic() - started:.3f} s.")
    each = pay_unit_by_unit([(today, model, 9_999, ladder) for model in models])
    assert (tally["count"], Decimal(str(tally["pay"]))) == ({"sheets": 200, "amendments": 0}, 200 * each), tally
    assert not waiting_sheets(admin)


server = start_server()
try:
    work, closed = work_for_a_year(Client("admin@example.com"))
    server.kill()
    server.wait()
    server = start_server()
    check_payroll(Client("admin@example.com"), work, closed)
    accept_a_large_day(Client("admin@example.com"))
finally:
    server.kill()
