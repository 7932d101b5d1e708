#!/usr/bin/env python3
"""Runs the built program at the least effort, in halls so large that passes stop early."""
import concurrent.futures, json, os, re, subprocess


def hall(width, height, corridor, door, item):
    """A hall, a door of 900 in one corner, a corridor, and another door at its far end."""
    near, far = width - 5000, width - 5000 + corridor
    return {
        "ceiling": 2400,
        "start": {"x": 1500, "y": 1500},
        "walls": [
            [[0, 0], [width, 0], [width, height], [0, height], [0, 0]],
            [[near, 0], [near, height - 1000]], [[near, height - 100], [near, height]],
            [[far, 0], [far, 100]], [[far, 100 + door], [far, height]],
        ],
        "destination": [[far, 0], [width, 0], [width, height], [far, height]],
        "items": [{"name": "item", "height": 350, **item}],
    }


def ell(length, depth, arm):
    return {"outline": [[0, 0], [length, 0], [length, arm], [arm, arm], [arm, depth], [0, depth]]}


def entry(survey, *options):
    command = [os.environ["PROGRAM"], "--effort", "1", *options, "-"]
    run = subprocess.run(command, input=json.dumps(survey), capture_output=True, text=True)
    print(run.stdout)
    assert run.returncode == 0
    return run.stdout


# An upright item spends all of its passes on going flat, and these need more than two of them.
# With tipping, the same passes find the first a way on end, and the second none.
flat_halls = [
    hall(*plan, {**shape, "upright": upright})
    for plan, shape in [
        ((20000, 12000, 1341, 755), ell(1700, 695, 100)),
        ((30000, 20000, 1382, 943), ell(1093, 916, 300)),
    ]
    for upright in [True, False]
]
for text in concurrent.futures.ThreadPoolExecutor(2).map(entry, flat_halls):
    assert "New search: route found\n" in text and "keeping its middle" not in text
    assert int(re.search(r"Tightest clearance: (\d+)", text)[1]) >= 16

STOPPED_EARLY = (
    "  New search: route found (the search stopped early, and a higher --effort may find an easier one)\n"
)

# At the default effort this goes on its side. A repeat's line doesn't carry the warning.
survey = hall(30000, 20000, 1000, 686, {"length": 1700, "depth": 1000})
assert STOPPED_EARLY + "  Start at" in entry(survey)
assert entry({**survey, "items": survey["items"] * 2}, "--brief", "--skip-repeats") == (
    f"item\n  Old module: no route found\n{STOPPED_EARLY}  Carried: on end\n\n"
    "item\n  Same as item 1 (item): route found\n"
)
