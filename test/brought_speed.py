#!/usr/bin/env python3
"""Checks that `drops` takes about as long whether a brand's services are brought or listed."""
import json
import os
import subprocess
import tempfile

KINDS = [f"d{i}" for i in range(77)]
SERVICES = [f"s{i}" for i in range(30)]
FEATURES = [f"f{i}" for i in range(60)]


def collected_by(f):
    return [KINDS[(4 * f + j) % len(KINDS)] for j in range(4)]


def hub_app(made):
    """Each feature brings a service, and sends to a hub that makes more data and passes it all on."""
    modules = {name: {"runs": "outside", "purposes": [f"u{i % 6}"]} for i, name in enumerate(SERVICES)}
    modules["hub"] = {
        "runs": "phone",
        "always_on": True,
        "combines": [{"data": KINDS, "makes": name} for name in made],
        "sends": [{"data": KINDS + made, "to": name} for name in SERVICES],
    }
    for f in range(len(FEATURES)):
        data = collected_by(f)
        modules[f"m{f}"] = {"runs": "phone", "collects": data, "sends": [{"data": data, "to": "hub"}]}
    app = {
        "data": dict.fromkeys(KINDS + made, "plain") | {"d0": "identifier"},
        "modules": modules,
        "features": {name: [f"m{f}", SERVICES[f % 30]] for f, name in enumerate(FEATURES)},
    }
    store = {
        "name": "S",
        "purposes": {f"P{p}": [f"u{p}"] for p in range(6)},
        "data_types": {f"T{t}": KINDS[t::30] for t in range(30)} | {name: [name] for name in made},
    }
    return app, store


def drops(app, store, services):
    """Gives the advice and its processor time, which a busy machine changes less than the clock's."""
    files = {"app": app, "store": store, "brand": {"name": "B", "features": FEATURES, "services": services}}
    for name, value in files.items():
        with open(name, "w") as file:
            json.dump(value, file)
    start = os.times().children_user
    advice = subprocess.check_output([os.environ["PROGRAM"], "drops", *files], text=True)
    return advice, os.times().children_user - start


def timely_advice(title, app, store, runs=1):
    """Brought services take two searches for each joint drop, so they may take twice as long."""
    brought, listed = [], []
    for _ in range(runs):
        advice, seconds = drops(app, store, [])
        brought.append(seconds)
        listed.append(drops(app, store, SERVICES)[1])
    print(f"{title}: {min(brought):.2f} s if brought, {min(listed):.2f} s if listed")
    assert min(brought) <= 2 * min(listed) + 0.2, title
    return advice


def three_kinds_made_from_the_rest():
    made = ["interests", "segment", "score"]
    app, store = hub_app(made)
    lines = ["B (S)"]
    for data_type, data in store["data_types"].items():
        for p, purpose in enumerate(store["purposes"]):
            collecting = [name for f, name in enumerate(FEATURES) if set(data) & set(collected_by(f))]
            named = FEATURES[p::6] if data_type in made else collecting
            lines += [f"  {data_type} for {purpose}", f"    to drop it, remove {' and '.join(named)} together"]
    assert timely_advice("three made kinds", app, store).splitlines() == lines


def other_shapes():
    made = [f"made{i}" for i in range(10)]
    timely_advice("ten made kinds", *hub_app(made))

    app, store = hub_app(made[:3])
    for step, part in zip(app["modules"]["hub"]["combines"][1:], made):
        step["data"] = [part]
    app["modules"]["hub"] |= {"runs": "outside", "purposes": ["hosting"]}
    timely_advice("made in steps, by a service", app, store | {"exempt_purposes": ["hosting"]})

    # With no links to follow, the joint drops are most of the time, and one run is too short to trust.
    app, store = hub_app(made[:3])
    app["data"]["d0"] = "plain"
    timely_advice("no identifier", app, store, runs=5)


with tempfile.TemporaryDirectory() as scratch:
    os.chdir(scratch)
    three_kinds_made_from_the_rest()
    other_shapes()
