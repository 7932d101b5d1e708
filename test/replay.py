#!/usr/bin/env python3
"""Carries out the built program's printed steps on random plans, in small increments.

This shares no code with the program. It reads only the survey and the printed text.
"""
import collections, concurrent.futures, json, math, os, random, re, subprocess, sys

NUMBER = r"-?\d+(?:\.\d+)?"

# A development build says this of the search's task, though no other task is waiting to run.
LONG_TASK_NOTICE = r"A task has held its core .*\n(?:(?:  .*|in a task whose parent is at)\n)*"
LONG_TASK_NOTICE += r"|It kept that core for \d+ ms in all\.\n"

# Each roll or tip: the stance that it needs, its words, and the stance that it leaves.
HANDLING = {
    ("flat", "Stand it on end"): "end",
    ("end", "Set it back down"): "flat",
    ("flat", "Roll it onto its side"): "side",
    ("side", "Roll it back flat"): "flat",
    ("side", "Stand it on end"): "side end",
    ("side end", "Lower it onto its side"): "side",
}


def sides(polygon):
    return list(zip(polygon, polygon[1:] + polygon[:1]))


def to_segment(p, a, b):
    t = 0 if a == b else min(1, max(0, ((p - a) / (b - a)).real))
    return abs(p - (a + (b - a) * t))


def between(a, b, c, d):
    side = lambda p, q, r: ((q - p).conjugate() * (r - p)).imag
    if side(a, b, c) * side(a, b, d) < 0 and side(c, d, a) * side(c, d, b) < 0:
        return 0
    return min(to_segment(a, c, d), to_segment(b, c, d), to_segment(c, a, b), to_segment(d, a, b))


def is_inside(p, polygon):
    angles = [(b - p) * (a - p).conjugate() for a, b in sides(polygon)]
    return abs(sum(math.atan2(z.imag, z.real) for z in angles)) > 3


def gap(polygon, segments):
    if any(is_inside(a, polygon) for a, _ in segments):
        return 0
    return min(between(a, b, c, d) for a, b in sides(polygon) for c, d in segments)


def points(pairs):
    return [complex(x, y) for x, y in pairs]


def box(left, bottom, right, top):
    return [[left, bottom], [right, bottom], [right, top], [left, top]]


def rectangle(length, depth):
    return points(box(-length / 2, -depth / 2, length / 2, depth / 2))


def turned(degrees):
    return complex(math.cos(math.radians(degrees)), math.sin(math.radians(degrees)))


def moments(survey, item, lines):
    """Yields the item's outline on the floor and its height, all along the route."""
    drawn = item.get("outline") or box(0, 0, item["length"], item["depth"])
    low, high = (complex(*map(pick, zip(*drawn))) for pick in (min, max))
    length, depth, height = (high - low).real, (high - low).imag, item["height"]
    flat = [p - (low + high) / 2 for p in points(drawn)]
    start = survey["start"]
    at, angle = complex(start["x"], start["y"]), start["angle"]
    ruled_out = {"side", "end"} if item["upright"] else set(item.get("never_on", []))
    stance, (along, across, up) = "flat", (length, depth, height)
    if item.get("starts_on_side"):
        stance, across, up = "side", up, across
    for line in lines:
        numbers = [float(n) for n in re.findall(NUMBER, line)][1:]
        origin, first_angle = at, angle
        sign = 1 if " left " in line else -1
        handling = re.search(r"\. (.*), keeping its middle over", line)
        if handling:
            stance = HANDLING[stance, handling[1]]
            assert not ruled_out & set(stance.split()) and complex(*numbers) == at, line
        for share in (n / 100 for n in range(101)):
            shape, top = flat if stance == "flat" else rectangle(along, across), up
            tilt = turned(90 * share)
            if "Roll" in line:
                shape = rectangle(along, across * tilt.real + up * tilt.imag)
                top = across * tilt.imag + up * tilt.real
            elif handling:
                shape = rectangle(along * tilt.real + up * tilt.imag, across)
                top = along * tilt.imag + up * tilt.real
            elif "Slide" in line:
                assert abs(abs(complex(*numbers[1:]) - origin) - numbers[0]) <= 0.5, line
                at = origin + (complex(*numbers[1:]) - origin) * share
            else:
                pivot = complex(*numbers[1:3]) if "Swing" in line else origin
                angle = first_angle + sign * numbers[0] * share
                at = pivot + (origin - pivot) * turned(angle - first_angle)
            yield [at + p * turned(angle) for p in shape], top
        if "Roll" in line:
            across, up = up, across
        elif handling:
            along, up = up, along
        if "Swing" in line:
            assert abs(at - complex(*numbers[3:5])) < 0.15, line
            at = complex(*numbers[3:5])
        if "Swing" in line or "Turn" in line:
            assert abs(turned(angle) - turned(numbers[-1])) < 1e-9, line
    assert stance == "flat"
    yield [at + p * turned(angle) for p in flat], height


def replay(survey, item, text):
    """Checks the route, and returns what kind of thing it comes nearest to."""
    start = survey["start"]
    ending = ", on its side\n" if item.get("starts_on_side") else "\n"
    assert f"Start at ({start['x']}, {start['y']}) pointing at {start['angle'] % 360:g}°{ending}" in text
    walls = [pair for wall in survey["walls"] for pair in zip(points(wall), points(wall)[1:])]
    to_wall = to_ceiling = headroom = math.inf
    for outline, top in moments(survey, item, re.findall(r"^  \d+\. .*", text, re.M)):
        to_wall = min(to_wall, gap(outline, walls))
        headroom = min(headroom, survey["ceiling"] - top)
        for low in survey["low_ceilings"]:
            area = points(low["area"])
            distance = 0 if is_inside(outline[0], area) else gap(outline, sides(area))
            if distance == 0:
                headroom = min(headroom, low["height"] - top)
            if low["height"] <= top:
                to_ceiling = min(to_ceiling, distance)
    clearance = min(to_wall, to_ceiling)
    assert clearance > 0 and headroom > 0
    destination = points(survey["destination"])
    assert is_inside(outline[0], destination) and gap(outline, sides(destination)) > 0

    # A pivot is printed to a tenth of a millimeter, which can shift a swing by 0.15.
    printed = lambda label: int(re.search(label + r": (\d*)", text)[1] or 0)
    assert printed("Tightest clearance") <= clearance + 0.15
    assert printed("Least headroom") <= headroom + 1e-6
    return "nearest to a ceiling" if to_ceiling + 1 < to_wall else "nearest to a wall"


def random_survey(rng):
    """A corridor that bends, and then goes through a door into a room."""
    first, second = rng.randint(850, 1300), rng.randint(850, 1300)
    left, right = 4000, 4000 + second
    jamb = rng.randint(0, 120)
    room = box(2500, 3500, 6500, 6500)
    items = []
    for name in ["sofa", "corner desk"]:
        length, depth = rng.randint(500, 2100), rng.randint(400, 750)
        item = {"name": name, "height": rng.randint(400, 800), "upright": rng.random() < 0.3}
        if name == "sofa":
            item.update(length=length, depth=depth)
        else:
            item["outline"] = [[0, 0], [length, 0], [length, 300], [300, 300], [300, depth], [0, depth]]
        items.append(item)
    return {
        "ceiling": rng.randint(2000, 2500),
        "walls": [
            [[left, 3500], [left, first], [0, first], [0, 0], [right, 0], [right, 3500]],
            [[left + jamb, 3500], room[0], room[3], room[2], room[1], [right - jamb, 3500]],
        ],
        "low_ceilings": [{"height": rng.randint(1500, 2000), "area": box(left, 3400, right, 3500)}],
        "corridor_centers": [[left + second // 2, first // 2], [left + second // 2, 4700]],
        "start": {"x": 1500, "y": first // 2, "angle": rng.choice([0, 1.5, 180])},
        "destination": room,
        "items": items,
    }


def with_more_ceilings(survey, rng):
    """Adds a beam across the corridor, and a shelf in it that's too low to pass under."""
    first = survey["walls"][0][1][1]
    beam, shelf = rng.randint(2700, 3500), rng.randint(2700, 3500)
    lows = survey["low_ceilings"] + [
        {"height": rng.randint(1700, survey["ceiling"]), "area": box(beam, 0, beam + 100, first)},
        {"height": rng.randint(300, 400), "area": box(shelf, 0, shelf + 400, rng.randint(150, 450))},
    ]
    return {**survey, "low_ceilings": rng.sample(lows, len(lows))}


def with_wide_items(survey, rng):
    """Starts in a hall, with items that are too deep for the corridor and have their own rules."""
    corridor, room = survey["walls"]
    first = corridor[1][1]
    hall = [[0, first], [0, 2500], [-3500, 2500], [-3500, -1500], [0, -1500], [0, 0]]
    items = []
    for name, most_height in [("mattress", 300), ("sofa", 750)]:
        never_on = rng.choice([[], [], [], ["end"], ["side"]])
        items.append({
            "name": name,
            "length": rng.randint(1400, 2000),
            "depth": rng.randint(700, 1400),
            "height": rng.randint(most_height // 2, most_height),
            "upright": False,
            "never_on": never_on,
            "starts_on_side": "side" not in never_on and rng.random() < 0.3,
        })
    walls = [corridor[:2] + hall + corridor[4:], room]
    return {**survey, "walls": walls, "start": {**survey["start"], "x": -1750}, "items": items}


def askew(survey, rng):
    """Turns the plan by any angle, and moves it and each outline away from the origin."""
    degrees = rng.randrange(3600) / 10
    offset = lambda most: complex(rng.randint(-most, most), rng.randint(-most, most))
    pairs = lambda spots: [[round(p.real), round(p.imag)] for p in spots]

    # An outline that was misplaced by much would just get no route, and leave nothing to replay.
    plan_offset, outline_offset = offset(900_000), offset(200)
    moved = lambda spots: pairs(p * turned(degrees) + plan_offset for p in points(spots))
    redrawn = lambda spots: pairs(p + outline_offset for p in points(spots))
    start = survey["start"]
    [[x, y]] = moved([[start["x"], start["y"]]])
    return {
        **survey,
        "walls": [moved(wall) for wall in survey["walls"]],
        "low_ceilings": [{**low, "area": moved(low["area"])} for low in survey["low_ceilings"]],
        "corridor_centers": moved(survey["corridor_centers"]),
        "start": {"x": x, "y": y, "angle": round(start["angle"] + degrees, 1)},
        "destination": moved(survey["destination"]),
        "items": [
            {**item, "outline": redrawn(item["outline"])} if "outline" in item else item
            for item in survey["items"]
        ],
    }


def surveys(count):
    for seed in range(count):
        rng = random.Random(seed)
        survey = random_survey(rng)
        yield seed, "square", survey
        yield seed, "askew", askew(with_more_ceilings(survey, rng), rng)
        yield seed, "wide", askew(with_wide_items(survey, rng), rng)


def with_run(case):
    survey = json.dumps(case[2])
    return *case, subprocess.run([os.environ["PROGRAM"], "-"], input=survey, capture_output=True, text=True)


seen = collections.defaultdict(collections.Counter)
cases = surveys(int(sys.argv[1]) if len(sys.argv) > 1 else 16)
for seed, kind, survey, run in concurrent.futures.ThreadPoolExecutor(4).map(with_run, cases):
    print(f"seed {seed}, {kind}\n{run.stdout}{run.stderr}")
    assert not re.sub(LONG_TASK_NOTICE, "", run.stderr)
    reports = run.stdout.split("\n\n")
    assert len(reports) == 2 and run.returncode == int("New search: no route found" in run.stdout)
    for item, text in zip(survey["items"], reports):
        if "New search: route found" in text:
            seen[kind][replay(survey, item, text)] += 1
        else:
            assert "New search: no route found" in text and "Old module: route found" not in text
        seen[kind].update(re.findall(r"Old module: route|New search: no route|Slide|Turn|Swing|Stand|Roll|Lower|Set it|on its side", text))
print(seen)
answers = {"Old module: route", "New search: no route", "Slide", "Turn", "Swing", "Stand", "nearest to a wall"}
assert answers <= set(seen["square"]), "the square plans no longer cover every kind of answer"
assert answers | {"nearest to a ceiling"} <= set(seen["askew"]), "nor do the askew ones"
assert {"Roll", "Stand", "Lower", "Set it", "on its side"} <= set(seen["wide"]), "nor do the wide items"
