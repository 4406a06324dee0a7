#!/usr/bin/env python3
"""Times a pack, and questions between random ranks: load.py PROGRAM ROUTES.csv [QUESTIONS]

It packs the routes, and asks each question in a run of its own. The digest covers every answer, so
two builds that print the same one agree.
"""
import csv
import hashlib
import os
import random
import sys
import tempfile
import time

program, routes = sys.argv[1:3]
question_count = int(sys.argv[3]) if len(sys.argv) > 3 else 1000
with open(routes, newline="") as rows:
    ranks = sorted({row[end] for row in csv.DictReader(rows) for end in ("from", "to")})


def seconds_to_run(commands, output):
    to_output = [(os.POSIX_SPAWN_DUP2, output, 1), (os.POSIX_SPAWN_DUP2, output, 2)]
    start = time.perf_counter()
    for arguments in commands:
        os.waitpid(os.posix_spawn(program, [program, *arguments], {}, file_actions=to_output), 0)
    return time.perf_counter() - start


with tempfile.TemporaryDirectory() as folder, tempfile.TemporaryFile() as answers:
    packed = os.path.join(folder, "region.taxis")
    rng = random.Random(1)
    questions = [["ask", packed, *rng.sample(ranks, 2)] for _ in range(question_count)]
    packing = seconds_to_run([["pack", routes, packed]], sys.stdout.fileno())
    asking = seconds_to_run(questions, answers.fileno())
    answers.seek(0)
    digest = hashlib.sha256(answers.read()).hexdigest()[:16]

print(f"pack {packing:.3f} s, {question_count} questions {asking:.3f} s, answers {digest}")
