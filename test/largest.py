#!/usr/bin/env python3
"""Sends the built server the largest data that its limits allow, and checks the report."""
import json
import os
import random
import subprocess
import time
import urllib.error
import urllib.request
from decimal import Decimal

LOGIN = {"name": "root", "password": "a long password"}
COMPARABLES, SEARCHES, COMPANIES, SALES = 10_000, 30, 500, 5_000
rng = random.Random(1)
opener = urllib.request.build_opener(urllib.request.ProxyHandler({}))
headers = {"content-type": "application/json"}


def start():
    env = dict(os.environ, ADMIN_NAME=LOGIN["name"], ADMIN_PASSWORD=LOGIN["password"])
    server = subprocess.Popen([os.environ["PROGRAM"]], env=env, stdout=subprocess.PIPE)
    assert server.stdout.readline(), "the server didn't start"
    return server


def call(method, path, status, body=None, key=None, tag=None):
    data = None if body is None else json.dumps(body, default=float).encode()
    sent = headers if key is None else {**headers, "idempotency-key": key}
    if tag is not None:
        sent = {**sent, "if-match": tag}
    request = urllib.request.Request(os.environ["URL"] + path, data, sent, method=method)
    began = time.monotonic()
    try:
        reply = opener.open(request, timeout=60)
    except urllib.error.HTTPError as refusal:
        reply = refusal
    text = reply.read()
    assert reply.status == status, (method, path, reply.status, text[:300])
    if len(text) > 500_000:
        print(f"{method} {path[:10]}: {len(text)} bytes in {time.monotonic() - began:.2f} s")
    return json.loads(text, parse_float=Decimal) if text else None


def long_id(number):
    return f"{number:064}"


def comparable(number):
    revenue = 9_000_000_000_000
    accounts = [
        {"year": year, "revenue": revenue, "costs": revenue - rng.randrange(revenue // 10)}
        for year in range(1997, 2027)
    ]
    return {"id": long_id(number), "name": "n" * 300, "country": "DE", "activity": "retail",
            "largest_holding": number % 100, "accounts": accounts}


def store_reference_data():
    for first in range(0, COMPARABLES, 1_000):
        items = [comparable(number) for number in range(first, first + 1_000)]
        call("POST", "/comparables", 204, {"items": items})
    call("POST", "/comparables", 409, {"items": [comparable(COMPARABLES)]})
    call("PUT", "/countries/DE", 201, {"quartiles": "irs", "years": 10})
    for number in range(SEARCHES + 1):
        screens = [{"screen": "revenue", "min": 1}] * 49
        screens.append({"screen": "independence", "max_holding": number})
        call("PUT", f"/rule-sets/r{number}", 201, {"screens": screens})


def import_over_full_histories():
    """Each of these firms already has 30 years."""
    items = [comparable(number) for number in range(1_000)]
    call("POST", "/comparables", 204, {"items": items}, tag="*")
    items[-1]["accounts"][-1]["year"] = 2027
    assert call("POST", "/comparables", 422, {"items": items})["field"] == "items[999].accounts"


def save_longest_exclusions():
    """These fill a request's 64 KiB, and only the last id is unknown."""
    screens = [
        {"screen": "manual", "ids": [long_id(18 * at + n) for n in range(18)], "reason": "r"}
        for at in range(50)
    ]
    call("PUT", "/rule-sets/excluding", 201, {"screens": screens})
    call("PUT", "/rule-sets/excluding", 200, {"screens": screens}, tag="*")
    for tag in ['"outdated"', ""]:  # A scenario's client can't send an empty header.
        call("PUT", "/rule-sets/excluding", 412, {"screens": screens}, tag=tag)
    screens[-1]["ids"].append(long_id(COMPARABLES))
    refusal = call("PUT", "/rule-sets/excluding", 422, {"screens": screens})
    assert refusal["field"] == "screens[49].ids" and long_id(COMPARABLES) in refusal["message"]


def set_longest_password():
    member = call("POST", "/members", 201, {**LOGIN, "name": "adam", "role": "administrator"})
    path, password = f"/members/{member['id']}/password", "ab" * 2_048
    assert call("POST", path, 400, {"password": password + "c"})["error"] == "bad_password"
    call("POST", path, 204, {"password": password})
    call("POST", "/login", 200, {"name": "adam", "password": password})


def largest_group():
    """Every company is tested and makes a loss, so each is tried as the one that takes the rest."""
    companies = [
        {"id": long_id(number), "country": "DE", "revenue": 9_000_000_000_000,
         "costs": 9_000_000_000_000 + rng.randrange(10**9), "rule_set": f"r{number % SEARCHES}"}
        for number in range(COMPANIES)
    ]
    sales = [
        {"seller": long_id(number % COMPANIES),
         "buyer": long_id((number + 1 + 7 * (number // COMPANIES)) % COMPANIES),
         "amount": rng.randrange(600 * 10**9, 900 * 10**9)}
        for number in range(SALES)
    ]
    return {"name": "Largest", "year": 2026, "companies": companies, "sales": sales}


def with_shared_limits(group):
    """Some trades are too tight to take their share, so the excess is shared again."""
    sales = [dict(sale, max_change=rng.randrange(300_000) / 10_000) for sale in group["sales"]]
    return dict(group, allocation="pro_rata", sales=sales)


def check_limits(group, report):
    limits = {(sale["seller"], sale["buyer"]): sale["max_change"] for sale in group["sales"]}
    assert len(report["adjustments"]) > COMPANIES
    for it in report["adjustments"]:
        limit = Decimal(str(limits.pop((it["seller"], it["buyer"]))))
        assert 0 < abs(it["change"]) <= it["price_before"] * limit / 100


def check(group, report):
    total = sum(company["revenue"] - company["costs"] for company in group["companies"])
    assert sum(company["after"]["profit"] for company in report["companies"]) == total
    left_out = [it["id"] for it in report["companies"] if it["after"]["standing"] != "within"]
    assert left_out and left_out == [conflict["company"] for conflict in report["conflicts"]]
    assert report["adjustments"] and len(report["searches"]) == SEARCHES
    for search in report["searches"]:
        assert len({it["id"] for it in search["accepted"] + search["rejected"]}) == COMPARABLES


server = start()
try:
    headers["authorization"] = "Bearer " + call("POST", "/login", 200, LOGIN)["token"]
    store_reference_data()
    import_over_full_histories()
    save_longest_exclusions()
    set_longest_password()
    assert len(call("GET", "/comparables?limit=200", 200)["items"]) > 0
    assert call("GET", "/benchmark?rule_set=r0&country=DE&year=2026", 200)["range"]
    group = largest_group()
    analysis = call("POST", "/analyses", 201, group, key="largest")
    check(group, analysis["report"])
    assert call("POST", "/analyses", 201, group, key="largest") == analysis
    limited = with_shared_limits(group)
    report = call("POST", "/analyses", 201, limited)["report"]
    check(limited, report)
    check_limits(limited, report)
    sparing = dict(limited, min_share=9_999_999_999_999.99)
    spared = call("POST", "/analyses", 201, sparing)["report"]
    check(sparing, spared)
    check_limits(sparing, spared)
    assert len(spared["adjustments"]) < len(report["adjustments"])
    assert call("POST", "/analyses", 201, spared["submitted"])["report"] == spared
    group["companies"][-1]["rule_set"] = f"r{SEARCHES}"
    assert call("POST", "/analyses", 422, group)["error"] == "too_many_searches"

    # Each byte of these names takes six in JSON.
    for first in range(0, 5_000, 500):
        items = [dict(comparable(number), name="\x01" * 300) for number in range(first, first + 500)]
        call("POST", "/comparables", 204, {"items": items})
    assert call("POST", "/analyses", 422, largest_group())["error"] == "report_too_large"

    server.kill()
    server.wait()
    server = start()
    assert call("GET", f"/analyses/{analysis['id']}", 200) == analysis
    call("DELETE", f"/analyses/{analysis['id']}", 204)
finally:
    server.kill()
    server.wait()
