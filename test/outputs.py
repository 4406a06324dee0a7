#!/usr/bin/env python3
"""Packs to places that are also open as streams, with the built program, $PROGRAM.

Whatever the place and its name, `pack` either refuses or leaves a file that opens.
"""
import itertools
import os
import socket
import subprocess
from pathlib import Path

PROGRAM = os.environ["PROGRAM"]
EXAMPLE = Path(__file__).resolve().parent.parent / "examples" / "cape-town.csv"
PLACE = Path("place")


def pack(arguments, **streams):
    """The arguments are for a shell, so they may have redirections."""
    streams = {"stdout": subprocess.PIPE, "stderr": subprocess.PIPE, **streams}
    return subprocess.run(f'exec "$PROGRAM" pack {arguments}', shell=True, timeout=60, **streams)


def packed(routes):
    subprocess.run([PROGRAM, "pack", routes, "sample"], check=True, stdout=subprocess.DEVNULL)
    return Path("sample").read_bytes()


def reset(contents):
    for name in "place", "hard-link":
        Path(name).unlink(missing_ok=True)
    PLACE.write_bytes(contents)
    os.link("place", "hard-link")


def expect_refusal(done, words="standard output"):
    assert done.returncode == 2 and words.encode() in done.stderr and not done.stdout, done


Path("r.csv").write_text("route,from,to,fare,minutes\nT1,Langa,Athlone,10,10\n")
Path("bad.csv").write_text("route,from,to,fare,minutes\nT1,Langa,Athlone,free,10\n")
os.symlink("place", "link")
os.symlink("/dev/stdout", "link-to-output")
good, longer = packed("r.csv"), packed(EXAMPLE)

# Success means a good file, whichever stream has it open, in whatever way, and whatever it held.
STREAM_NAMES = {0: "/dev/stdin", 1: "/dev/stdout", 2: "/dev/stderr", 3: "/dev/fd/3"}
damaged = []
for stream, mode, had in itertools.product(STREAM_NAMES, [">", ">>", "<>"], [b"", longer]):
    for name in "place", "link", STREAM_NAMES[stream], f"/dev/fd/{stream}":
        reset(had)
        done = pack(f"r.csv {name} {stream}{mode} place")
        assert done.returncode in (0, 2), done
        if done.returncode == 0 and PLACE.read_bytes() != good:
            damaged.append(f"{name} {stream}{mode} {'a packed' if had else 'an empty'} file")
assert not damaged, damaged

# Standard output is refused by any name, ahead of a mistake in the routes, and isn't written to.
OUTPUT_NAMES = ["/dev/stdout", "/dev/fd/1", "/proc/self/fd/1", "link-to-output", "/dev/fd/3 3>&1"]
FILE_NAMES = ["place", "link", "hard-link"]
for routes in "r.csv", "bad.csv", "absent.csv":
    for name, had in itertools.product(OUTPUT_NAMES + FILE_NAMES, [b"", longer]):
        reset(had)
        expect_refusal(pack(f"{routes} >> place {name}"))
        assert PLACE.read_bytes() == had, name

    expect_refusal(pack(f"{routes} /dev/stdout > place"))
    assert PLACE.read_bytes() == b""

    for name in OUTPUT_NAMES:
        expect_refusal(pack(f"{routes} {name}"))

os.mkfifo("pipe")
expect_refusal(pack("r.csv pipe 1<> pipe"))

# Some programs give their children a socket in place of a pipe.
ours, theirs = socket.socketpair()
expect_refusal(pack("r.csv /dev/stdout", stdout=theirs))
theirs.close()
assert ours.recv(1) == b""

# A file that mustn't be replaced is refused for that, even if it's standard output too.
reset(b"my notes")
expect_refusal(pack("r.csv /dev/stdout >> place"), "isn't a packed file, so it wasn't replaced")
expect_refusal(pack("r.csv /dev/stdout >> r.csv"), "would overwrite the routes")

# Another pipe can't be saved to, unless it's standard error.
for arguments in "pipe", "/dev/fd/3 3>&1 > /dev/null":
    expect_refusal(pack(f"r.csv {arguments}"), "a device that can't be used here")

assert pack("r.csv /dev/stderr").stderr == good

# Devices and other files are packed to, wherever the summary goes.
for arguments in "/dev/null > /dev/null", "/dev/stdout > /dev/null", "/dev/null > place":
    assert pack(f"r.csv {arguments}").returncode == 0, arguments

for arguments in "place > summary", "place 2>> place", "/dev/stderr 2> place", "/dev/fd/3 3>> place":
    reset(longer)
    assert pack(f"r.csv {arguments}").returncode == 0 and PLACE.read_bytes() == good, arguments

# The streams may go to a log that the program can't look up. This one's path is too long for that.
folder = os.open(".", os.O_RDONLY)
for _ in range(25):
    os.mkdir("d" * 200, dir_fd=folder)
    folder = os.open("d" * 200, os.O_RDONLY, dir_fd=folder)

log = os.open("log", os.O_WRONLY | os.O_CREAT, dir_fd=folder)
reset(longer)
codes = [pack(f"r.csv {name}", stdout=log, stderr=log).returncode for name in ("place", "/dev/stdout")]
subprocess.run(["rm", "-r", "d" * 200], check=True)
assert codes == [0, 2] and PLACE.read_bytes() == good, codes
