#!/usr/bin/env python3
# Crashes the real C library under the built program, $PROGRAM. It runs in an empty folder.
import contextlib, datetime, fcntl, itertools, json, os, re, signal, subprocess, time
from pathlib import Path

CONSTANTS = "A 55 25 5 0.8 0.8 180 5 0 1e300\nB 45 35 4.5 0.9 0.8 150 7 0 2\n"
TESTS = []


def test(function):
    TESTS.append(function)
    return function


def stream(loads, ambients=itertools.repeat(35)):
    start = datetime.datetime(2026, 7, 14)
    times = (start + datetime.timedelta(minutes=15 * at) for at in range(len(loads)))
    rows = (f"{t.isoformat()}Z,{load},{ambient}\n" for t, load, ambient in zip(times, loads, ambients))
    return "time,load,ambient\n" + "".join(rows)


def start(folder, *arguments, stdout=subprocess.DEVNULL):
    command = [os.environ["PROGRAM"], "--constants", "constants", "--report", folder, *arguments]
    with open("errors", "w") as errors:
        return subprocess.Popen(command, stdout=stdout, stderr=errors)


def finish(run, exit_code):
    code = run.wait(120)
    errors = Path("errors").read_text()
    assert code == exit_code, f"expected exit code {exit_code}, but got {code}: {errors}"
    return errors


def units(folder):
    report = Path(folder, "report.json")
    return json.loads(report.read_text())["units"] if report.exists() else {}


def resume_point(folder, unit):
    return units(folder).get(unit, {"tally": {"resume_at": 1}})["tally"]["resume_at"]


def descendants(parent):
    found = []
    for stat in Path("/proc").glob("[0-9]*/stat"):
        try:
            fields = stat.read_text().rsplit(")", 1)[1].split()
        except OSError:
            continue  # That process has just ended.
        if int(fields[1]) == parent:
            found += [int(stat.parent.name)] + descendants(int(stat.parent.name))
    return found


def crash_library(run):
    os.kill(descendants(run.pid)[-1], signal.SIGKILL)


def wait_for_progress(run, folder):
    before = resume_point(folder, "A")
    while resume_point(folder, "A") == before:
        assert run.poll() is None, "the run ended too soon"
        time.sleep(0.001)


@test
def crashes_and_kills_change_nothing():
    Path("A.csv").write_text(stream([0.5 + at % 97 / 100 for at in range(400_000)]))
    finish(start("calm", "A.csv"), 0)

    run = start("rough", "--save-every", "1000", "A.csv")
    for _ in range(5):
        wait_for_progress(run, "rough")
        crash_library(run)
        wait_for_progress(run, "rough")  # This save may have begun before the crash.
    wait_for_progress(run, "rough")
    run.kill()
    assert finish(run, -signal.SIGKILL).count("killed by signal") == 5
    assert units("rough")["A"]["status"] == "unfinished"

    finish(start("rough", "A.csv"), 0)
    assert units("rough") == units("calm")


@test
def input_that_always_crashes_stops_only_its_stream():
    Path("A.csv").write_text(stream([1, 1, 1e200, 1]))
    Path("B.csv").write_text(stream([1, 1.2]))
    errors = finish(start("odd", "A.csv", "B.csv"), 1)
    assert "thermal: A.csv: line 4, interval 3: the library failed on each of 3 tries" in errors
    assert resume_point("odd", "A") == 3

    Path("A.csv").write_text(stream([1, 1]))
    finish(start("even", "A.csv", "B.csv"), 0)
    assert units("odd")["A"]["tally"] == units("even")["A"]["tally"]
    assert units("odd")["B"] == units("even")["B"]


@test
def the_summary_has_what_was_saved_before_input_that_always_crashes():
    Path("constants").write_text("A 55 25 4.5 0.8 0.8 180 5 0 1e+300\nB 55 25 4.5 0.8 0.8 180 5 0 1.5\n")
    Path("A.csv").write_text(stream([1, 1.2, 1e299, 1], [30, 31, 31, 30]))
    Path("B.csv").write_text(stream([0.8, 1.3, 1.1], [29, 30, 30]))
    run = start("odd", "--save-every", "1", "A.csv", "B.csv", stdout=subprocess.PIPE)
    assert run.stdout.read().decode().splitlines() == [
        "unit  status    resume at  aging (h)  hottest interval          load  top oil  hot spot",
        "A     stopped           3      0.886  2026-07-14T00:15:00.000Z   1.2     86.3     119.4",
        "B     complete          4      0.435  2026-07-14T00:15:00.000Z   1.3     73.6     110.7",
    ]
    assert "line 4, interval 3: the library failed on each of 3 tries" in finish(run, 1)


@test
def a_rebuilt_model_has_to_have_the_same_constants():
    for folder, edited, problem in [
        ("refitted", CONSTANTS.replace("55", "56"), "the unit's constants changed during the run"),
        ("emptied", "", "the library failed on each of 3 tries"),
    ]:
        Path("constants").write_text(CONSTANTS)
        run = start(folder, "pipes/A.csv")

        # The run has looked its units up by the time that it opens the pipe.
        with open("pipes/A.csv", "w") as pipe:
            Path("constants").write_text(edited)
            crash_library(run)
            pipe.write(stream([1, 1]))
        assert f"interval 1: {problem}" in finish(run, 1)
        assert resume_point(folder, "A") == 1


@test
def a_rebuild_doesnt_wait_on_a_pipe_thats_in_the_constants_place():
    run = start("piped", "pipes/A.csv")
    with open("pipes/A.csv", "w") as pipe:
        os.remove("constants")
        os.mkfifo("constants")
        crash_library(run)
        pipe.write(stream([1, 1]))
    assert "interval 1: the library failed on each of 3 tries" in finish(run, 1)


@test
def a_crash_between_calls_changes_nothing():
    Path("A.csv").write_text(stream([1, 1.3]))
    Path("B.csv").write_text(stream([1, 1.2]))
    finish(start("quiet", "A.csv", "B.csv"), 0)

    # A has nothing left to step. So the next call steps B, or else closes the model.
    for folder, others in [("before_step", ["B.csv"]), ("before_close", [])]:
        finish(start(folder, "A.csv"), 0)
        run = start(folder, "pipes/A.csv", *others)
        with open("pipes/A.csv", "w") as pipe:
            crash_library(run)
            pipe.write(stream([1, 1.3]))
        finish(run, 0)
        assert units(folder) == {unit: units("quiet")[unit] for unit in "AB"[: 1 + len(others)]}


def run_while_editing(folder, edited, crashes):
    """Replays A, B and C, and edits the constants before A is stepped. Returns the messages."""
    Path("constants").write_text(CONSTANTS)
    Path("C.csv").write_text(stream([1, 1]))
    run = start(folder, "pipes/A.csv", "B.csv", "C.csv")
    with open("pipes/A.csv", "w") as pipe:
        Path("constants").write_text(edited)
        if crashes:
            crash_library(run)
        pipe.write(stream([1, 1.3]))
    return finish(run, 1)  # C wasn't declared when the run began.


@test
def a_later_unit_isnt_counted_with_constants_from_a_rebuild():
    Path("B.csv").write_text(stream([1, 1.8]))
    errors = run_while_editing("later", CONSTANTS.replace("B 45", "B 65"), crashes=True)
    assert resume_point("later", "B") == 1, units("later")["B"]
    assert "B.csv: line 2, interval 1: the unit's constants changed during the run" in errors


@test
def whatever_is_edited_a_crash_gives_the_same_entry_or_says_why_not():
    Path("B.csv").write_text(stream([1, 1.8, 2.05]))
    lines = [line.split() for line in CONSTANTS.splitlines()]
    edits = [lines + [["C"] + lines[0][1:]], lines[:1], lines[1:]]
    for row, words in enumerate(lines):
        for column in range(1, len(words)):
            for change in (-0.25, 0.25):
                edits.append([list(line) for line in lines])
                edits[-1][row][column] = str(float(words[column]) + change)

    run_while_editing("unedited", CONSTANTS, crashes=False)
    for number, edit in enumerate(edits):
        folder = f"edit{number}"
        run_while_editing(folder, "".join(" ".join(line) + "\n" for line in edit), crashes=True)
        for unit, calm in units("unedited").items():
            entry = units(folder)[unit]
            is_refused = "constants changed" in str(entry["status"]) and resume_point(folder, unit) == 1
            assert entry == calm or is_refused, (edit, unit, entry["status"])


@test
def a_forgotten_unit_is_gone_before_its_stream_is_read():
    Path("A.csv").write_text(stream([1, 1.3]))
    Path("B.csv").write_text(stream([1, 1.8, 2.05]))
    finish(start("forgotten", "A.csv", "B.csv"), 1)
    earlier = units("forgotten")
    run = start("forgotten", "--forget", "A", "pipes/A.csv")
    with open("pipes/A.csv", "w"):
        run.kill()
    finish(run, -signal.SIGKILL)
    assert units("forgotten") == {"B": earlier["B"]}


def show(folder, *streams):
    return start(folder, "--show", "intervals", *streams, stdout=subprocess.PIPE)


@test
def crashes_change_no_rows():
    for unit in "AB":
        Path(f"{unit}.csv").write_text(stream([0.5 + at % 97 / 100 for at in range(50_000)]))
    run = show("calm_rows", "A.csv", "B.csv")
    calm = run.stdout.read()
    finish(run, 0)
    assert calm.count(b"\n") == 100_001

    # A's rows fill the pipe, so B's intervals can't be retraced until after the crash.
    for is_while_printing in (False, True):
        folder = f"rough_rows{is_while_printing}"
        run = show(folder, "A.csv", "B.csv")
        while units(folder) != units("calm_rows"):
            assert run.poll() is None, "the run ended too soon"
            time.sleep(0.001)
        first_rows = run.stdout.read(1000) if is_while_printing else b""
        crash_library(run)
        assert first_rows + run.stdout.read() == calm
        assert finish(run, 0).count("killed by signal") == 1

    # If B is refitted before the crash, it gets none of its rows, and the report doesn't change.
    run = show("refitted_rows", "A.csv", "B.csv")
    first_rows = run.stdout.read(1000)
    Path("constants").write_text(CONSTANTS.replace("B 45", "B 65"))
    crash_library(run)
    assert first_rows + run.stdout.read() == calm[: calm.index(b"B,1,")]
    assert "B.csv: no rows: line 2, interval 1: the unit's constants changed" in finish(run, 1)
    assert units("refitted_rows") == units("calm_rows")


@test
def rows_end_before_input_that_always_crashes_and_a_pipe_is_read_once():
    run = show("odd_rows", "pipes/A.csv")
    Path("pipes/A.csv").write_text(stream([1, 1, 1e200, 1]))
    assert [row[:4] for row in run.stdout.readlines()[1:]] == [b"A,1,", b"A,2,"]
    assert "no rows" not in finish(run, 1)


@contextlib.contextmanager
def loads_held_up():
    """Takes a lease on the constants file, so that whoever opens it has to wait."""
    signal.signal(signal.SIGIO, signal.SIG_IGN)
    with open("constants") as constants:
        fcntl.fcntl(constants, fcntl.F_SETLEASE, fcntl.F_WRLCK)
        yield


def crash_while_loading(run, times):
    crashed = set()
    while len(crashed) < times:
        assert run.poll() is None, f"the run ended with {run.returncode}"
        waiting = {int(pid) for pid in re.findall(r"BREAKER +READ +(\d+)", Path("/proc/locks").read_text())}
        for library in waiting.intersection(descendants(run.pid)) - crashed:
            os.kill(library, signal.SIGKILL)
            crashed.add(library)
        time.sleep(0.001)


@test
def a_crash_in_the_first_load_changes_nothing():
    Path("A.csv").write_text(stream([1, 1.3]))
    finish(start("quiet", "A.csv"), 0)
    for crashes in (1, 2):
        with loads_held_up():
            run = start(f"load{crashes}", "A.csv")
            crash_while_loading(run, crashes)
        assert finish(run, 0).count("killed by signal") == crashes
        assert units(f"load{crashes}")["A"] == units("quiet")["A"]


@test
def a_first_load_that_always_crashes_leaves_the_report_alone():
    Path("A.csv").write_text(stream([1, 1.3]))
    finish(start("quiet", "A.csv"), 0)
    earlier = Path("quiet/report.json").read_bytes()
    with loads_held_up():
        run = start("quiet", "A.csv")
        crash_while_loading(run, 3)
    assert "thermal: constants: the library failed on each of 3 tries" in finish(run, 2)
    assert Path("quiet/report.json").read_bytes() == earlier


# Each test starts in a folder of its own, with just the constants and a named pipe for A's stream.
for run_test in TESTS:
    os.makedirs(f"{run_test.__name__}/pipes")
    os.chdir(run_test.__name__)
    os.mkfifo("pipes/A.csv")
    Path("constants").write_text(CONSTANTS)
    run_test()
    os.chdir("..")
