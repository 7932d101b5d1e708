#!/usr/bin/env python3
"""Runs the built program at the least effort, in halls so large that passes stop early."""
import concurrent.futures, json, os, random, re, subprocess

pool = concurrent.futures.ThreadPoolExecutor(2)


def hall(width, height, corridor, door, item):
    """A hall, a door of 900 in one corner, a corridor, and another door at its far end."""
    near, far = width - 5000, width - 5000 + corridor
    return {
        "ceiling": 2400,
        "start": {"x": 1500, "y": 1500},
        "walls": [
            [[0, 0], [width, 0], [width, height], [0, height], [0, 0]],
            [[near, 0], [near, height - 1000]], [[near, height - 100], [near, height]],
            [[far, 0], [far, 100]], [[far, 100 + door], [far, height]],
        ],
        "destination": [[far, 0], [width, 0], [width, height], [far, height]],
        "items": [{"name": "item", "height": 350, **item}],
    }


def ell(length, depth, arm):
    return {"outline": [[0, 0], [length, 0], [length, arm], [arm, arm], [arm, depth], [0, depth]]}


def entry(survey, *options, effort=1):
    command = [os.environ["PROGRAM"], "--effort", str(effort), *options, "-"]
    run = subprocess.run(command, input=json.dumps(survey), capture_output=True, text=True)
    print(run.stdout)
    assert run.returncode == 0
    return run.stdout


# An upright item spends all of its passes on going flat, and these need more than two of them.
# With tipping, the same passes find the first a way on end, and the second none.
flat_halls = [
    hall(*plan, {**shape, "upright": upright})
    for plan, shape in [
        ((20000, 12000, 1341, 755), ell(1700, 695, 100)),
        ((30000, 20000, 1382, 943), ell(1093, 916, 300)),
    ]
    for upright in [True, False]
]
for text in pool.map(entry, flat_halls):
    assert "New search: route found\n" in text and "keeping its middle" not in text
    assert int(re.search(r"Tightest clearance: (\d+)", text)[1]) >= 16

STOPPED_EARLY = (
    "  New search: route found (the search stopped early, and a higher --effort may find an easier one)\n"
)

# At the default effort this goes on its side. A repeat's line doesn't carry the warning.
survey = hall(30000, 20000, 1000, 686, {"length": 1700, "depth": 1000})
assert STOPPED_EARLY + "  Start at" in entry(survey)
boxes = [{**survey["items"][0], "name": name} for name in ["box", "second box"]]
assert entry({**survey, "items": boxes}, "--brief", "--skip-repeats") == (
    f"box\n  Old module: no route found\n{STOPPED_EARLY}  Carried: on end\n\n"
    "second box\n  Same as item 1 (box): route found\n"
)


def hardship(text):
    """Ranks the printed route of an item whose start has room, as README.md does."""
    if int(re.search(r"Tightest clearance: (\d*)", text)[1] or 0) < 16:
        return 4 + ("Roll" in text)
    return ("Roll" in text) + 2 * ("Stand" in text)


def drawn_hall(seed):
    """The first box is short enough to go flat, and the others need their side or their end."""
    rng = random.Random(seed)
    width = rng.choice([30000, 45000, 60000])
    box = {"length": 1000 if seed == 0 else rng.randint(1690, 1720), "depth": rng.randint(360, 600)}
    return hall(width, width * 2 // 3, 1000, rng.randint(680, 700), box)


# If more effort finds an easier route, the first entry has to say that it might. One that's flat
# with 16 mm can't be bettered, and at the default effort these boxes are searched to the end.
warned = 0
for hasty, thorough in pool.map(lambda one: (entry(one), entry(one, effort=10)), map(drawn_hall, range(5))):
    assert STOPPED_EARLY not in thorough and (hardship(hasty) > 0 or STOPPED_EARLY not in hasty)
    if hardship(thorough) < hardship(hasty):
        assert STOPPED_EARLY in hasty
        warned += 1
assert warned > 0, "no case stops early any more"
