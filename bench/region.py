#!/usr/bin/env python3
"""Prints the routes of a made-up region, as CSV: region.py [RANKS [SEED]]

The ranks are spread over a map. One in fifteen is a hub, joined to its four nearest hubs and two
farther off. Each other rank is joined to its one or two nearest hubs and up to two neighbors.
Routes run both ways, and about one joined pair in seven has a rival route.
"""
import heapq
import math
import random
import sys

count = int(sys.argv[1]) if len(sys.argv) > 1 else 4000
rng = random.Random(int(sys.argv[2]) if len(sys.argv) > 2 else 1)
side_km = 2 * math.sqrt(count)
places = [(rng.uniform(0, side_km), rng.uniform(0, side_km)) for _ in range(count)]
hubs = range(0, count, 15)


def km(a, b):
    return math.dist(places[a], places[b])


def nearest(rank, among, n):
    return heapq.nsmallest(n, (other for other in among if other != rank), key=lambda o: km(rank, o))


pairs = set()
for rank in range(count):
    if rank in hubs:
        others = nearest(rank, hubs, len(hubs))
        joined = others[:4] + rng.sample(others[4:], min(2, len(others[4:])))
    else:
        joined = nearest(rank, hubs, rng.randint(1, 2)) + nearest(rank, range(count), rng.randint(0, 2))
    pairs.update((min(rank, other), max(rank, other)) for other in joined)

print("route,from,to,fare,minutes,wait")
number = 0
for a, b in sorted(pairs):
    for _ in range(2 if rng.random() < 1 / 7 else 1):
        number += 1
        fare = round(2 * (7 + 0.9 * km(a, b)) * rng.uniform(0.8, 1.25)) / 2
        ride = round((3 + 1.5 * km(a, b)) * rng.uniform(0.8, 1.3))
        for start, end in (a, b), (b, a):
            print(f"T{number},Rank {start},Rank {end},{fare:.2f},{ride},{rng.randint(2, 25)}")
