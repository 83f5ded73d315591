#!/usr/bin/env python3
"""Runs the built program on a whole career, a calendar of every date, many bands and big pools."""
import json
import os
import subprocess
from datetime import date, timedelta
from decimal import Decimal

WINDOWS = ["calendar_year", "tax_year", {"rolling_days": 365}, {"rolling_months": 12}]


def period(first, last):
    return {"first": str(first), "last": str(last)}


def make_tables(hosts, more_than=5, windows=WINDOWS):
    rates = [{"since": "0000-01-01", "salary": 21.5}]
    thresholds = [
        {
            "name": "t",
            "counts": "presence",
            "more_than": more_than,
            "window": window,
            "reaches_back": True,
        }
        for window in windows
    ]
    jurisdictions = {host: {"rates": rates, "thresholds": thresholds} for host in hosts}
    jurisdictions["home"] = {"rates": rates, "credits": {host: {"credit": 90} for host in hosts}}
    return {"jurisdictions": jurisdictions, "policy": {"employer_percent": 50}}


def make_payment(name, kind, first, last):
    return {
        "id": name,
        "kind": kind,
        "paid_on": str(last),
        "earned": period(first, last),
        "gross": 2000,
        "recorded": [{"jurisdiction": "home", "share": 2000, "withheld": 430}],
    }


def make_case(covers, hosts, start, weeks):
    """She spends each week in the next host, and has a weekly salary and one bonus for it all."""
    days = [start + timedelta(weeks=week) for week in range(weeks)]
    spans = [(day, day + timedelta(days=6)) for day in days]
    trips = [
        {"jurisdiction": hosts[week % len(hosts)], "dates": period(*span)}
        for week, span in enumerate(spans)
    ]
    payments = [make_payment(str(first), "salary", first, last) for first, last in spans]
    payments.append(make_payment("bonus", "bonus", covers["first"], covers["last"]))
    return {"home": "home", "calendar": {"covers": covers, "trips": trips}, "payments": payments}


def run(tables, case):
    for name, value in [("tables.json", tables), ("case.json", case)]:
        with open(name, "w") as file:
            json.dump(value, file)

    command = [os.environ["PROGRAM"], "tables.json", "case.json"]
    assert b"the employer owes" in subprocess.check_output(command, timeout=120)
    output = subprocess.check_output(command + ["--json"], timeout=120)
    return json.loads(output, parse_float=Decimal)


def check(covers, hosts, start, weeks):
    case = make_case(covers, hosts, start, weeks)
    report = run(make_tables(hosts), case)
    assert report["warnings"] == []
    assert len(report["payments"]) == len(case["payments"])
    for payment in report["payments"]:
        assert sum(share["amount"] for share in payment["shares"]) == 2000, payment

    # Every trip is longer than the thresholds, so all of the salary moves.
    assert all(payment["shares"][0]["amount"] == 0 for payment in report["payments"][:-1])
    settlement = report["settlement"]
    owed = settlement["employee_owes"] + settlement["employer_owes"]
    assert owed == sum(row["change"] for row in report["corrections"]) > 0


def check_warnings():
    """A stay of 9,998 years goes untaxed and then unpaid, and 20,000 weeks go unworked."""
    covers = period("0000-01-01", "9999-12-31")
    first, last = date(1, 1, 1), date(9998, 12, 31)
    trips = [{"jurisdiction": "A", "dates": period(first, last)}]
    calendar = {"covers": period(first, last), "trips": trips}
    case = {"home": "home", "calendar": calendar, "payments": []}
    workdays = sum(1 for day in range((last - first).days + 1) if day % 7 < 5)
    about = {"jurisdiction": "A", "workdays": workdays}

    never_crossed = make_tables(["A"], 10**7, WINDOWS + [{"rolling_months": 10**6}])
    assert run(never_crossed, case)["warnings"] == [
        {"kind": "earlier_history_needed", **about, "windows_begin": covers["first"]},
        {"kind": "later_travel_could_reach_back", **about, "windows_end": covers["last"]},
    ]
    assert run(make_tables(["A"]), case)["warnings"] == [
        {"kind": "salary_missing", **about, **period(first, last)}
    ]

    case = make_case(covers, ["A", "B"], date(2000, 1, 3), 20_000)
    case["calendar"]["workweek"] = []
    assert run(make_tables(["A", "B"]), case)["warnings"] == [
        {"kind": "no_workdays", "id": payment["id"]} for payment in case["payments"]
    ]


def check_bands():
    """20,000 payments and as many entries of other pay climb through 10,000 bands in one day."""
    week = date(2000, 1, 3), date(2000, 1, 9)
    case = make_case(period(*week), ["A"], week[0], 1)
    case["payments"] = [make_payment(f"{n:05}", "salary", *week) for n in reversed(range(20_000))]
    case["other_pay"] = [{"jurisdiction": "home", "paid_on": str(week[1]), "amount": 1}] * 20_000
    tables = make_tables(["A"])
    bands = [{"over": 4000 * n, "percent": n % 100} for n in range(1, 10_001)]
    for jurisdiction in tables["jurisdictions"].values():
        jurisdiction["rates"] = [{"since": "0000-01-01", "salary": 0, "bands": bands}]

    report = run(tables, case)
    assert report["warnings"] == [] and len(report["bands"]) == 40_000
    for working in report["bands"]:
        other_pay = 20_000 if working["jurisdiction"] == "home" else 0
        assert working["total_before"] == other_pay + 2000 * int(working["id"]), working
    assert report["corrections"][0]["due"] == sum(40 * (n % 100) for n in range(10_000))

    # Each of 9,999 years has salary for all but its last two days, whose pay is due in the next.
    years = range(1, 10_000)
    payments = [
        make_payment(str(year), "salary", date(year, 1, 1), date(year, 12, 29))
        | {"paid_on": str(date(year, 12, 31))}
        for year in years
    ]
    calendar = {"covers": period("0000-01-01", "9999-12-31"), "trips": []}
    assert run(tables, {"home": "home", "calendar": calendar, "payments": payments})["warnings"] == [
        {"kind": "year_pay_missing", "tax_year": year, "first": f"{year - 1:04}-12-30"}
        for year in years
    ]


def check_later_correction():
    """20,000 weeks have a trip home, and pay in arrears that went to a host which taxes none."""
    start = date(2000, 1, 3)
    mondays = [start + timedelta(weeks=week) for week in range(20_000)]
    case = make_case(period("1999-01-01", "2399-12-31"), ["A"], start, len(mondays))
    case["calendar"]["trips"] = [
        {"jurisdiction": place, "dates": period(day + timedelta(first), day + timedelta(last))}
        for day in mondays
        for place, first, last in [("A", 0, 4), ("home", 4, 6)]
    ]
    for payment, monday in zip(case["payments"], mondays):
        payment["paid_on"] = str(monday + timedelta(days=11))
        payment["recorded"][0]["jurisdiction"] = "A"

    # This week is earned in 2000 and paid in 2001.
    assert case["payments"].pop(51)["earned"] == period("2000-12-25", "2000-12-31")
    tables = make_tables(["A"], more_than=366)
    bands = [{"over": 4000, "percent": 20}]
    tables["jurisdictions"]["home"]["rates"] = [
        {"since": "0000-01-01", "salary": 0, "bonus": 20, "bands": bands}
    ]
    unpaid = period("2000-12-25", "2000-12-29")
    assert run(tables, case)["warnings"] == [
        {"kind": "salary_missing", "jurisdiction": "A", "workdays": 5, **unpaid},
        {"kind": "year_pay_missing", "tax_year": 2000, "first": "1999-12-27"},
        {"kind": "year_pay_missing", "tax_year": 2001, "first": "2000-12-27"},
        {"kind": "employer_payment_unknown", "jurisdiction": "A"},
    ]


def check_pools():
    """Five hosts share 20,000 payments, and what the last 5,000 lose fills the first 7,500."""
    hosts = list("ABCDE")
    week = date(2000, 1, 3), date(2000, 1, 9)
    days = [week[0] + timedelta(days=n) for n in range(5)]
    trips = [{"jurisdiction": host, "dates": period(day, day)} for host, day in zip(hosts, days)]
    payments = [make_payment(f"{n:05}", "salary", *week) for n in reversed(range(20_000))]
    calendar = {"covers": period(*week), "trips": trips}

    # The home takes 86 of a share of 400. A host takes nothing at first, and then 215.
    tables = make_tables(hosts, more_than=0)
    tables["jurisdictions"]["home"]["pools_credits"] = True
    rate = {"since": "0000-01-01", "salary": 0, "bands": [{"over": 400 * 15_000, "percent": 53.75}]}
    for host in hosts:
        tables["jurisdictions"][host]["rates"] = [rate]
        tables["jurisdictions"]["home"]["credits"][host] = {"credit": 100}

    report = run(tables, {"home": "home", "calendar": calendar, "payments": payments})
    assert len(report["payments"]) == 20_000
    for payment in report["payments"]:
        credit = 0 if 7500 <= int(payment["id"]) < 15_000 else 86
        assert [share["charge"]["credit"] for share in payment["shares"]] == [0] + [credit] * 5
    assert report["settlement"]["extra_cost"] == 0


check_bands()
check_later_correction()
check_pools()
check_warnings()
check(period("1980-01-01", "2029-12-31"), [f"H{n}" for n in range(200)], date(1980, 1, 7), 2600)
check(period("0000-01-01", "9999-12-31"), ["A", "B"], date(2000, 1, 3), 20_000)
