#!/usr/bin/env python3
"""Checks what the built program, $PROGRAM, prints against a slow search of the CSV itself.

The cities are large enough to have what the small ones in src/ lack, such as a file that's many
buffers long. Nothing here knows how the program works.
"""
import csv
import heapq
import os
import random
import re
import resource
import statistics
import subprocess
import sys
from collections import defaultdict

PROGRAM = os.environ["PROGRAM"]
REGION = os.path.join(os.path.dirname(os.path.abspath(__file__)), "..", "bench", "region.py")
HEADLINE = re.compile(r"R(\d+\.\d\d), (\d+) min, (direct|[\d,]+ changes?)(?: \((.+)\))?")
LEG = re.compile(r"  (.+) to (.+?)  +(\S+) +R(\d+\.\d\d)  (\d+) min(?: \+ (\d+) to fill)?")
MARKS = ["cheapest", "quickest", "fewest changes"]


def cents_in(fare):
    return int(fare.replace(".", ""))


def region(rank_count):
    text = subprocess.check_output([sys.executable, REGION, str(rank_count), "2"], text=True)
    rows = list(csv.reader(text.splitlines()))[1:]
    return [(a, b, name, cents_in(fare), int(ride), int(wait)) for name, a, b, fare, ride, wait in rows]


def grid(side, price):
    """Joins each rank to its neighbors, with a few one-way streets. `price` gives cents and minutes."""
    routes = []
    for x in range(side):
        for y in range(side):
            for i, j in (x + 1, y), (x - 1, y), (x, y + 1), (x, y - 1):
                if 0 <= i < side and 0 <= j < side and rng.random() < 0.9:
                    routes.append((f"R{x}-{y}", f"R{i}-{j}", f"T{len(routes)}", *price(), 0))
    return routes


def trade_off(total):
    cents = rng.randrange(total)
    return cents, total - cents + rng.randrange(3)


def unbeaten_from(origin, routes, full=()):
    """For each rank, the (cents, minutes, taxis) of the trips that no other beats, in order.

    The first taxi has no wait if its route's name is in `full`.
    """
    leaving = defaultdict(list)
    for start, end, name, cents, ride, wait in routes:
        leaving[start].append((end, name, cents, ride, wait))

    best, waiting = defaultdict(list), [(0, 0, 0, origin)]
    while waiting:
        cents, minutes, taxis, rank = heapq.heappop(waiting)
        if any(m <= minutes and t <= taxis for _, m, t in best[rank]):
            continue
        best[rank].append((cents, minutes, taxis))
        for end, name, fare, ride, wait in leaving[rank]:
            time = ride if taxis == 0 and name in full else ride + wait
            heapq.heappush(waiting, (cents + fare, minutes + time, taxis + 1, end))
    return best


def measures_of(paragraph, origin, destination, supplied, full):
    """Checks one printed trip against the routes, and returns its measures and its marks."""
    headline, *lines = paragraph.split("\n")
    fare, minutes, changes, marks = HEADLINE.fullmatch(headline).groups()
    at, cents, time = origin, 0, 0
    for before, line in enumerate(lines):
        start, end, name, price, ride, wait = LEG.fullmatch(line).groups()
        leg = (start, end, name, cents_in(price), int(ride), int(wait or 0))
        if before == 0 and name in full:
            assert start == at and wait is None and any(leg[:5] == route[:5] for route in supplied), line
        else:
            assert start == at and leg in supplied, line
        at, cents, time = end, cents + leg[3], time + leg[4] + leg[5]

    count = 0 if changes == "direct" else int(changes.split()[0].replace(",", ""))
    assert (at, cents, time, len(lines) - 1) == (destination, cents_in(fare), int(minutes), count), paragraph
    return (cents, time, len(lines)), marks.split(", ") if marks else []


def ask(*arguments):
    return subprocess.run([PROGRAM, "ask", "city.taxis", *arguments], capture_output=True, text=True)


def leaving_now(names):
    return [f"--leaving-now={name}" for name in names]


def check_answer(origin, destination, expected, supplied, options=(), full=()):
    asked = ask(origin, destination, *options, *leaving_now(full))
    assert (asked.returncode, asked.stderr) == (0 if expected else 1, ""), asked

    paragraphs = asked.stdout.strip().split("\n\n")[1:]
    trips = [measures_of(each, origin, destination, supplied, full) for each in paragraphs]
    assert [measures for measures, _ in trips] == expected, (asked.stdout, expected)
    for measures, marks in trips:
        others = [each for each in expected if each != measures]
        best = [mark for k, mark in enumerate(MARKS) if others and all(measures[k] < o[k] for o in others)]
        assert marks == best, asked.stdout
    return asked.stdout


def legs_of_each_trip(answer):
    """For each trip, the (from, to, route) of its legs."""
    paragraphs = answer.strip().split("\n\n")[1:]
    return [[LEG.fullmatch(line).groups()[:3] for line in each.split("\n")[1:]] for each in paragraphs]


def processor_seconds():
    usage = resource.getrusage(resource.RUSAGE_CHILDREN)
    return usage.ru_utime + usage.ru_stime


def check_closures(origin, destination, routes, count, full=()):
    """Closes this many things, one of them perhaps on a usual trip. Returns the question's seconds."""
    usual = ask(origin, destination, *leaving_now(full)).stdout
    usual_trips = legs_of_each_trip(usual)
    legs = [route[:3] for route in rng.sample(routes, count)]
    if usual_trips and rng.random() < 0.8:
        legs[0] = rng.choice(rng.choice(usual_trips))

    ranks, names, one_way = set(), set(), set()
    for start, end, name in legs:
        kind = rng.randrange(3)
        if kind == 0 and end not in (origin, destination):
            ranks.add(end)
        elif kind == 1:
            names.add(name)
        else:
            one_way.add((start, end, name))

    with open("notice.csv", "w") as out:
        out.write("from,to,route,rank\n")
        out.writelines(f"{start},{end},{name},\n" for start, end, name in one_way)
        out.writelines(f",,,{rank}\n" for rank in ranks)
    options = ["--closures", "notice.csv", *(f"--closed-route={name}" for name in names)]

    def is_open(leg):
        return not (leg[0] in ranks or leg[1] in ranks or leg[2] in names or leg[:3] in one_way)

    still_open = [route for route in routes if is_open(route)]
    expected = unbeaten_from(origin, still_open, full)[destination]
    before = processor_seconds()
    answer = check_answer(origin, destination, expected, set(still_open), options, full)
    seconds = processor_seconds() - before

    left = [trip for trip in usual_trips if all(map(is_open, trip))]
    assert all(trip in legs_of_each_trip(answer) for trip in left), (usual, answer)
    if left == usual_trips:
        assert answer == usual, (usual, answer)
    else:
        second_line = f"Usual choices ruled out: {len(usual_trips) - len(left):,} of {len(usual_trips):,}."
        assert answer.split("\n")[1] == second_line, (usual, answer)
    return seconds


def pack(routes):
    rng.shuffle(routes)
    with open("city.csv", "w") as out:
        out.write("from,to,route,fare,minutes,wait\n")
        for start, end, name, cents, ride, wait in routes:
            out.write(f"{start},{end},{name},{cents // 100}.{cents % 100:02},{ride},{wait}\n")
    subprocess.run([PROGRAM, "pack", "city.csv", "city.taxis"], check=True, stdout=subprocess.DEVNULL)


def check_city(routes, origin_count):
    pack(routes)
    supplied = set(routes)
    ranks = sorted({rank for route in routes for rank in route[:2]})
    for origin in rng.sample(ranks, origin_count):
        best = unbeaten_from(origin, routes)
        for destination in rng.sample([rank for rank in ranks if rank != origin], 40):
            check_answer(origin, destination, best[destination], supplied)


def check_closures_in(routes, count):
    """Returns the seconds that a typical question took, with this many closures."""
    pack(routes)
    ranks = sorted({route[0] for route in routes})
    return statistics.median(check_closures(*rng.sample(ranks, 2), routes, count) for _ in range(15))


def check_leaving_in(routes, count):
    """Names a few taxis, alone and with this many closures. Returns a typical question's seconds."""
    pack(routes)
    ranks = sorted({route[0] for route in routes})
    seconds = []
    for _ in range(15):
        origin, destination = rng.sample(ranks, 2)
        full = rng.choices([route[2] for route in routes if route[0] == origin], k=rng.randint(1, 3))
        expected = unbeaten_from(origin, routes, full)[destination]
        check_answer(origin, destination, expected, set(routes), full=full)
        seconds.append(check_closures(origin, destination, routes, count, full))
    return statistics.median(seconds)


def with_waits(routes, limit):
    """Gives the routes waits below the limit, and only 20 names, so that later legs share them."""
    return [(a, b, f"T{rng.randrange(20)}", cents, ride, rng.randrange(limit)) for a, b, _, cents, ride, _ in routes]


rng = random.Random(1)
check_city(region(4000), 8)

# Ties everywhere, and free rides.
check_city(grid(25, lambda: (rng.randrange(2), rng.randrange(2))), 5)

# More trade-offs at a rank than a row of the fast search holds.
check_city(grid(9, lambda: trade_off(200)), 5)

# Only short trips fit in the fast search's words, and then none do.
check_city(grid(12, lambda: (rng.randrange(4096), rng.randrange(4096))), 5)
check_city(grid(12, lambda: (rng.randrange(1 << 32), rng.randrange(1 << 32))), 5)

# With closures: a hundred in an ordinary city, and then ties, trade-offs and the largest amounts.
seconds = check_closures_in(region(4000), 100)
assert seconds < 0.1, f"a question with closures took {seconds:.3f} s"

check_closures_in(grid(25, lambda: (rng.randrange(2), rng.randrange(2))), 10)
check_closures_in(grid(7, lambda: trade_off(200)), 10)
check_closures_in(grid(12, lambda: (rng.randrange(1 << 32), rng.randrange(1 << 32))), 10)

# With taxis that are leaving: in an ordinary city, and then ties and the largest amounts.
seconds = check_leaving_in(region(4000), 100)
assert seconds < 0.1, f"a question with --leaving-now took {seconds:.3f} s"

check_leaving_in(with_waits(grid(15, lambda: (rng.randrange(2), rng.randrange(2))), 4), 3)
check_leaving_in(with_waits(grid(12, lambda: (rng.randrange(1 << 32), rng.randrange(1 << 32))), 1 << 32), 3)
