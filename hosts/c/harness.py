"""What the tests of the built tool, dist/negative, share: its inputs, how it's run, and what it answers."""
import subprocess
import tempfile
from collections import namedtuple
from contextlib import contextmanager
from pathlib import Path

TOOL = Path("dist/negative").resolve()

# ---- Inputs ----


def row(values, white=255):
    """Returns a PGM file with one row of pixels."""
    pixels = b"".join(value.to_bytes(1 if white == 255 else 2, "big") for value in values)
    return b"P5\n%d 1\n%d\n" % (len(values), white) + pixels


def squares(columns, tones):
    """Returns a scan with a square of 16 pixels for each tone."""
    width, height = 16 * columns, 16 * len(tones) // columns
    pixels = bytes(tones[y // 16 * columns + x // 16] for y in range(height) for x in range(width))
    return b"P5\n%d %d\n255\n" % (width, height) + pixels


def patch_lines(inks):
    """Returns a patch file for a `row`, with one pixel for each ink."""
    return "".join(f"{x} 0 1 1 {ink}\n" for x, ink in enumerate(inks))


FIFTHS, TENTHS = range(0, 101, 20), range(0, 101, 10)
TOO_SPOILED = [40, 60, 80, 170, 170, 130, 140, 180, 200, 220, 240]
MISSED_SIXTH = squares(4, [240, 200, 160, 120, 80, 240, 40, 80, 120, 160, 200, 240])

# A picture is a file's bytes, or the values of an 8-bit `row`. The patches are a file's text, or their inks.
Inputs = namedtuple("Inputs", "scan patches photo")
GOOD = Inputs(
    scan=[40, 40, 60, 140, 200, 240],
    patches="# x y width height ink\n\n" + patch_lines(FIFTHS).replace("\n", "  # a step\n"),
    photo=[0, 204, 255],
)
STEEP = Inputs(scan=[40, 60, 100, 180, 220, 240], patches=FIFTHS, photo=[0, 51, 255])


@contextmanager
def empty_folder():
    with tempfile.TemporaryDirectory() as name:
        yield Path(name)


@contextmanager
def folder_with(inputs=GOOD, **changes):
    """Makes a temporary folder that holds the tool's three inputs, with any of them changed."""
    scan, patches, photo = inputs._replace(**changes)
    with empty_folder() as folder:
        (folder / "scan.pgm").write_bytes(scan if isinstance(scan, bytes) else row(scan))
        (folder / "patches.txt").write_text(patches if isinstance(patches, str) else patch_lines(patches))
        (folder / "photo.pgm").write_bytes(photo if isinstance(photo, bytes) else row(photo))
        yield folder


def contents(folder):
    return {file.name: file.read_bytes() if file.exists() else None for file in folder.iterdir()}


# ---- Running the tool ----

# These are the arguments that come before the output's name.
CONVERT = ["scan.pgm", "patches.txt", "photo.pgm"]
DRAW = ["--chart", 3, 3, 1]

Done = namedtuple("Done", "code stdout stderr")
Outcome = namedtuple("Outcome", "code printed negative")


def call(folder, *args, **options):
    """Runs the tool in a folder, or here if that's None. Its standard output is bytes, since it may be a picture."""
    options = {"stdout": subprocess.PIPE, "stderr": subprocess.PIPE, **options}
    done = subprocess.run([TOOL, *map(str, args)], cwd=folder, **options)
    return Done(done.returncode, done.stdout or b"", (done.stderr or b"").decode())


def run(inputs=GOOD, max_ink=None, **changes):
    """Converts a photograph in a new folder. The outcome's negative is None if none was written."""
    limit = [] if max_ink is None else ["--max-ink", max_ink]
    with folder_with(inputs, **changes) as folder:
        done = call(folder, *limit, *CONVERT, "negative.pgm")
        return Outcome(done.code, done.stdout.decode() + done.stderr, contents(folder).get("negative.pgm"))


# ---- Its answers ----


def report(heading, flat, spoiled):
    lines = [f"Distinguishable tones: {heading}", f"Flat patches: {flat}"]
    return "\n".join(lines + ([f"Spoiled patches: {spoiled}"] if spoiled else [])) + "\n"


def made(tones, usable, negative, flat="none", spoiled=None):
    return Outcome(0, report(f"{tones}\nUsable ink: {usable}", flat, spoiled), row(negative))


def too_few_tones(tones, flat="none", spoiled=None):
    return Outcome(1, report(f"{tones}. A negative needs 5, so none was made.", flat, spoiled), None)


def too_many_spoiled(tones, spoiled):
    heading = f"{tones}. No negative was made, since too many patches are spoiled."
    return Outcome(1, report(heading, "none", spoiled), None)


def gave_up(subject, why):
    """Returns what `call` gives when the tool exits with 2."""
    return Done(2, b"", f"negative: {subject}: {why}\n")


def refused(subject, why):
    """Returns what `run` gives when the tool exits with 2."""
    return Outcome(2, gave_up(subject, why).stderr, None)


GOOD_OUTCOME = made(5, "20% to 100%", [204, 51, 0], flat="1 (0%), 2 (20%)")
SMALL_CHART = b"P5\n5 5\n255\n" + bytes(
    [0, 0, 255, 255, 0, 255, 0, 64, 127, 255, 255, 191, 255, 191, 255, 255, 127, 64, 0, 255, 0, 255, 255, 255, 0]
)
