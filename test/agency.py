#!/usr/bin/env python3
"""Runs the built program, $PROGRAM, on the largest inputs, checks its answers and prints its times.

Those are forty brands of a large app, a long chain of sends, a long chain of joins, and a brand that
lists very many services. It also checks the exit code for output that can't be written.
"""
import json
import os
import random
import subprocess
import tempfile
import time

FEATURES, SERVICES, KINDS, BRANDS = 60, 30, 80, 40
CHAIN_SENDS, CHAIN_JOINS, LISTED_SERVICES = 100_000, 10_000, 10_000


def save(name, value):
    with open(name, "w") as file:
        json.dump(value, file)
    return name


def save_inputs(app, store, *brands):
    return [save("app", app), save("store", store)] + [save(brand["name"], brand) for brand in brands]


def run(exit_code, command, files):
    start = time.monotonic()
    done = subprocess.run([os.environ["PROGRAM"], command, *files], capture_output=True, text=True)
    print(f"  {command}: {time.monotonic() - start:.2f} s")
    assert done.returncode == exit_code, (done.returncode, done.stderr)
    return done.stdout


def remove_slips(modules):
    """Takes out of each send and combination the data that never gets to its module."""
    held = set()
    places = [(name, data) for name, module in modules.items() for data in module.get("collects", [])]
    while places:
        name, data = places.pop()
        if (name, data) not in held:
            held.add((name, data))
            places += [(send["to"], data) for send in modules[name].get("sends", []) if data in send["data"]]
    for name, module in modules.items():
        for step in module.get("sends", []) + module.get("combines", []):
            step["data"] = [data for data in step["data"] if (name, data) in held]


def large_app(rng):
    """Each feature has five modules, which send to each other, to a hub and to services."""
    plain = [f"data{i}" for i in range(KINDS)]
    identifiers = [f"id{i}" for i in range(4)]
    services = [f"service{i}" for i in range(SERVICES)]
    modules = {name: {"runs": "outside", "purposes": [f"use{i % 6}"]} for i, name in enumerate(services)}
    modules["hub"] = {
        "runs": "phone",
        "always_on": True,
        "combines": [{"data": [name] + rng.sample(plain, 5)} for name in identifiers],
        "sends": [{"data": rng.sample(plain, 8), "to": name} for name in services],
    }
    features = {f"feature{f}": [f"module{f}_{i}" for i in range(5)] for f in range(FEATURES)}
    for names in features.values():
        held = rng.sample(plain, 5) + [rng.choice(identifiers)]
        for i, name in enumerate(names):
            targets = [names[(i + 1) % 5], "hub", rng.choice(services)]
            modules[name] = {
                "runs": "phone",
                "collects": rng.sample(held, 2),
                "sends": [{"data": rng.sample(held, 3), "to": to} for to in targets],
            }

    remove_slips(modules)
    data = {name: "plain" for name in plain} | {name: "identifier" for name in identifiers}
    store = {
        "name": "Store",
        "data_types": {f"Type{t}": list(data)[t::35] for t in range(35)},
        "purposes": {f"Purpose{p}": [f"use{p}"] for p in range(6)},
    }
    return {"data": data, "modules": modules, "features": features}, store, services


def declarations(label):
    """Reads a printed label back, as a client who copied it would."""
    declared = []
    for line in label.splitlines():
        if line.startswith("  Type"):
            data_type = line.strip()
        elif line.startswith("    Purpose"):
            purpose, linkage, *marks = line.strip().split(", ")
            declaration = {"data_type": data_type, "purpose": purpose, "linked": linkage == "linked"}
            declared.append(declaration | dict.fromkeys(marks, True))
    return declared


def forty_brands(store_asks, features_bring=False):
    rng = random.Random(1)
    app, store, services = large_app(rng)
    if store_asks:
        store |= {"asks_sharing": True, "tracking_purposes": list(store["purposes"])[:4]}
        for i, name in enumerate(services):
            app["modules"][name]["third_party"] = i % 5 > 0
    brands = [
        {
            "name": f"Brand{i}",
            "features": rng.sample(list(app["features"]), 20 + i),
            "services": rng.sample(services, 15),
        }
        for i in range(BRANDS)
    ]
    if features_bring:
        for names in app["features"].values():
            names.append(rng.choice(services))
    files = save_inputs(app, store, *brands)
    labels = [declarations(label) for label in run(0, "label", files).split("\n\n")]
    total = sum(map(len, labels))
    assert len(labels) == BRANDS and all(labels)
    assert run(1, "check", files).count("  missing: ") == total
    drops = run(0, "drops", files)
    assert drops.count("  to drop it, remove ") == total
    for mark, activity in [("shared", "sharing"), ("tracking", "tracking")]:
        marked = sum(mark in declaration for label in labels for declaration in label)
        assert (marked > 0) == store_asks
        assert drops.count(f"to stop {activity}, ") + drops.count(f"no one removal stops {activity}") == marked
    assert run(0, "trace", files).count("(Store)") == BRANDS

    for brand, label in zip(brands, labels):
        save(brand["name"], brand | {"declared": {"Store": label}})
    assert run(0, "check", files).count("The declarations match the label.") == BRANDS

    if features_bring:
        unlisted = {command: run(0, command, files) for command in ["label", "check", "trace"]}
        for brand, label in zip(brands, labels):
            brought = [app["features"][feature][-1] for feature in brand["features"]]
            save(brand["name"], brand | {"services": brand["services"] + brought, "declared": {"Store": label}})
        assert unlisted == {command: run(0, command, files) for command in unlisted}


def long_chain_of_sends():
    """A linked place is passed from one phone module to the next, and at last to a service."""
    modules = {
        f"m{i}": {"runs": "phone", "sends": [{"data": ["place"], "to": f"m{i + 1}"}]} for i in range(CHAIN_SENDS)
    }
    modules["m0"] |= {"collects": ["id", "place"], "combines": [{"data": ["id", "place"]}]}
    features = {"relay": list(modules)}
    modules[f"m{CHAIN_SENDS}"] = {"runs": "outside", "always_on": True, "purposes": ["ads"]}
    app = {"data": {"id": "identifier", "place": "plain"}, "modules": modules, "features": features}
    store = {"name": "S", "data_types": {"Place": ["place"]}, "purposes": {"Ads": ["ads"]}, "exempt_data": ["id"]}
    brand = {"name": "B", "features": ["relay"], "services": []}
    files = save_inputs(app, store, brand)
    label = run(0, "label", files)
    assert "Ads, linked" in label and label.count(" sends place to ") == 2 * CHAIN_SENDS
    assert run(0, "drops", files).endswith("to drop it, remove relay\n")

    modules[f"m{CHAIN_SENDS}"]["third_party"] = True
    print("The same, to a third party that tracks")
    save_inputs(app, store | {"asks_sharing": True, "tracking_purposes": ["Ads"]}, brand)
    label = run(0, "label", files)
    assert "Ads, linked, shared, tracking" in label and label.count(" sends place to ") == 5 * CHAIN_SENDS
    assert run(0, "drops", files).endswith("to stop tracking, remove relay\n")


def long_chain_of_joins():
    """Each service gets a linked key from the last, and from the phone that key with the next."""
    keys = [f"key{i}" for i in range(CHAIN_JOINS + 1)]
    modules = {}
    for i in range(CHAIN_JOINS):
        pair = keys[i : i + 2]
        modules[f"m{i}"] = {"runs": "phone", "collects": pair, "sends": [{"data": pair, "to": f"s{i}"}]}
    features = {"first": ["m0"], "rest": list(modules)[1:]}
    for i in range(CHAIN_JOINS):
        onward = [{"data": [keys[i + 1]], "to": f"s{i + 1}"}] if i + 1 < CHAIN_JOINS else []
        modules[f"s{i}"] = {"runs": "outside", "always_on": True, "purposes": ["ads"], "sends": onward}
    app = {"data": dict.fromkeys(keys, "plain") | {"key0": "identifier"}, "modules": modules, "features": features}
    store = {"name": "S", "data_types": {"Last": keys[-1:]}, "purposes": {"Ads": ["ads"]}, "exempt_data": keys[:-1]}
    brand = {"name": "B", "features": ["first", "rest"], "services": []}
    files = save_inputs(app, store, brand)
    label = run(0, "label", files)
    assert "Ads, linked" in label and label.count(", sent together by ") == CHAIN_JOINS - 1
    assert run(0, "drops", files).endswith("to unlink it, remove first\n")

    modules["m1"]["collects"] = ["key1"]
    save("app", app)
    assert run(2, "label", files) == ""


def many_listed_services():
    """The phone always sends to each of many services, and just the first passes that on for ads."""
    services = [f"s{i}" for i in range(LISTED_SERVICES)]
    modules = {name: {"runs": "outside", "purposes": ["run"]} for name in services}
    modules["s0"]["sends"] = [{"data": ["place"], "to": "network"}]
    modules["network"] = {"runs": "outside", "purposes": ["ads"]}
    sends = [{"data": ["place"], "to": name} for name in services]
    modules["gps"] = {"runs": "phone", "always_on": True, "collects": ["place"], "sends": sends}
    app = {"data": {"place": "plain"}, "modules": modules}
    store = {"name": "S", "data_types": {"Place": ["place"]}, "purposes": {"Ads": ["ads"], "Running": ["run"]}}
    brand = {"name": "B", "features": [], "services": services + ["network"]}
    files = save_inputs(app, store, brand)
    assert run(0, "drops", files).splitlines()[1:] == [
        "  Place for Ads",
        "    it stays even with no features",
        "    to drop it, remove service s0 or service network",
        "  Place for Running",
        "    it stays even with no features",
    ]

    sends.pop()
    save("app", app)
    assert run(2, "drops", files) == ""


def lost_output():
    """A label that couldn't be written mustn't pass for a whole one."""
    files = save_inputs(
        {"data": {}, "modules": {}},
        {"name": "S", "data_types": {}, "purposes": {}},
        {"name": "B", "features": [], "services": []},
    )
    with open("/dev/full", "w") as full:
        done = subprocess.run([os.environ["PROGRAM"], "label", *files], stdout=full, stderr=subprocess.PIPE)
    assert done.returncode == 3 and done.stderr.startswith(b"labels: output was lost: "), done


with tempfile.TemporaryDirectory() as scratch:
    os.chdir(scratch)
    print("Forty brands")
    forty_brands(store_asks=False)
    print("Forty brands, if the store asks about sharing and tracking")
    forty_brands(store_asks=True)
    print("The same, if each feature brings a service")
    forty_brands(store_asks=True, features_bring=True)
    print(f"A chain of {CHAIN_SENDS:,} sends")
    long_chain_of_sends()
    print(f"A chain of {CHAIN_JOINS:,} joins")
    long_chain_of_joins()
    print(f"A brand that lists {LISTED_SERVICES:,} services")
    many_listed_services()
    lost_output()
