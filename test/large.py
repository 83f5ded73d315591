#!/usr/bin/env python3
"""Runs the built program on a whole career, and on a calendar of every date that there is."""
import json
import os
import subprocess
from datetime import date, timedelta
from decimal import Decimal

WINDOWS = ["calendar_year", "tax_year", {"rolling_days": 365}, {"rolling_months": 12}]


def period(first, last):
    return {"first": str(first), "last": str(last)}


def make_tables(hosts):
    rates = [{"since": "0000-01-01", "salary": 21.5}]
    thresholds = [
        {"name": "t", "counts": "presence", "more_than": 5, "window": window, "reaches_back": True}
        for window in WINDOWS
    ]
    jurisdictions = {host: {"rates": rates, "thresholds": thresholds} for host in hosts}
    jurisdictions["home"] = {"rates": rates, "credits": {host: {"credit": 90} for host in hosts}}
    return {"jurisdictions": jurisdictions, "policy": {"employer_percent": 50}}


def make_payment(name, kind, first, last):
    return {
        "id": name,
        "kind": kind,
        "paid_on": str(last),
        "earned": period(first, last),
        "gross": 2000,
        "recorded": [{"jurisdiction": "home", "share": 2000, "withheld": 430}],
    }


def check(covers, hosts, start, weeks):
    """She spends each week in the next host, and has a weekly salary and one bonus for it all."""
    days = [start + timedelta(weeks=week) for week in range(weeks)]
    spans = [(day, day + timedelta(days=6)) for day in days]
    trips = [
        {"jurisdiction": hosts[week % len(hosts)], "dates": period(*span)}
        for week, span in enumerate(spans)
    ]
    payments = [make_payment(str(first), "salary", first, last) for first, last in spans]
    payments.append(make_payment("bonus", "bonus", covers["first"], covers["last"]))
    case = {"home": "home", "calendar": {"covers": covers, "trips": trips}, "payments": payments}
    for name, value in [("tables.json", make_tables(hosts)), ("case.json", case)]:
        with open(name, "w") as file:
            json.dump(value, file)

    command = [os.environ["PROGRAM"], "tables.json", "case.json"]
    assert b"the employer owes" in subprocess.check_output(command, timeout=120)
    output = subprocess.check_output(command + ["--json"], timeout=120)
    report = json.loads(output, parse_float=Decimal)
    assert len(report["payments"]) == len(payments)
    for payment in report["payments"]:
        assert sum(share["amount"] for share in payment["shares"]) == 2000, payment

    # Every trip is longer than the thresholds, so all of the salary moves.
    assert all(payment["shares"][0]["amount"] == 0 for payment in report["payments"][:-1])
    settlement = report["settlement"]
    owed = settlement["employee_owes"] + settlement["employer_owes"]
    assert owed == sum(row["change"] for row in report["corrections"]) > 0


check(period("1980-01-01", "2029-12-31"), [f"H{n}" for n in range(200)], date(1980, 1, 7), 2600)
check(period("0000-01-01", "9999-12-31"), ["A", "B"], date(2000, 1, 3), 20_000)
