#!/usr/bin/env python3
# Names each kind of file in each way as the constants of the built program, $PROGRAM. An ordinary
# file has to work, and anything else has to be refused at once for its true reason, with the report
# left as it was. It runs in an empty folder.
import os, socket, subprocess
from pathlib import Path

CONSTANTS = b"T1 55 25 5 0.8 0.8 180 5 0 2\n"
NOT_ORDINARY = "the constants must be an ordinary file"


def run(path, **options):
    command = [os.environ["PROGRAM"], "--constants", path, "--report", "report", "--forget", "T1", "T1.csv"]
    return subprocess.run(command, capture_output=True, text=True, timeout=20, **options)


def check(path, reason, **options):
    earlier = Path("report/report.json").stat()
    result = run(path, **options)
    if reason is None:
        assert (result.returncode, result.stdout, result.stderr) == (0, summary, ""), (path, result)
    else:
        assert result.returncode == 2 and result.stdout == "" and reason in result.stderr, (path, result)
        assert Path("report/report.json").stat() == earlier, path


def check_with_link(path, reason, **options):
    check(path, reason, **options)
    os.symlink(path, "link")
    check("link", reason, **options)
    os.remove("link")


def filled_pipe():
    reader, writer = os.pipe()
    os.write(writer, CONSTANTS)
    os.close(writer)
    return reader


Path("T1.csv").write_text("time,load,ambient\n2026-07-14T00:00:00Z,1,30\n2026-07-14T00:15:00Z,1,30\n")
Path("file").write_bytes(CONSTANTS)
summary = run("file", check=True).stdout

os.mkfifo("idle_pipe")
os.mkfifo("busy_pipe")
os.write(os.open("busy_pipe", os.O_RDWR), CONSTANTS)
socket.socket(socket.AF_UNIX).bind("socket")
os.mkdir("folder")
os.symlink("loop", "loop")
for path, reason in [
    ("file", None),
    ("idle_pipe", NOT_ORDINARY),
    ("busy_pipe", NOT_ORDINARY),
    ("socket", NOT_ORDINARY),
    ("/dev/null", NOT_ORDINARY),
    ("/dev/zero", NOT_ORDINARY),
    ("folder", "Is a directory"),
    ("missing", "No such file or directory"),
    ("file/below", "Not a directory"),
    ("loop", "Too many levels of symbolic links"),
]:
    check_with_link(path, reason)

# The library's process has other descriptors than the run's, whatever they lead to.
for opened in (filled_pipe, lambda: os.open("file", os.O_RDONLY)):
    for folder in ("/dev/fd", "/proc/self/fd"):
        check_with_link(f"{folder}/0", NOT_ORDINARY, stdin=opened())
        descriptor = opened()
        check_with_link(f"{folder}/{descriptor}", NOT_ORDINARY, pass_fds=[descriptor])
    check_with_link("/dev/stdin", NOT_ORDINARY, stdin=opened())

# A file is still ordinary if it's also the standard input.
check("file", None, stdin=os.open("file", os.O_RDONLY))

NOT_UTF8 = "its path isn't UTF-8"
for name, reason in [("Sév".encode(), None), (b"S\xe9v", NOT_UTF8), (b"\xe9" * 200, NOT_UTF8)]:
    os.mkdir(name)
    for path in (name + b"/file", name + b".txt"):
        os.link("file", path)
        check(path, reason)
        os.symlink(path, "link")
        check("link", None)
        os.remove("link")
