"""Runs the built tool, dist/negative, on files."""
import subprocess
import sys
import tempfile
import unittest
from contextlib import contextmanager
from itertools import product
from pathlib import Path

TOOL = Path("dist/negative").resolve()
SIX_PATCHES = "# x y width height ink\n\n" + "".join(f"{i} 0 1 1 {i * 20}  # a step\n" for i in range(6))
GOOD_STRIP = [40, 40, 60, 140, 200, 240]
GOOD_REPORT = "Distinguishable tones: 5\nUsable ink: 20% to 100%\nFlat patches: 1 (0%), 2 (20%)\n"


def row(values, white=255):
    """Returns a PGM file with one row of pixels."""
    pixels = b"".join(value.to_bytes(1 if white == 255 else 2, "big") for value in values)
    return b"P5\n%d 1\n%d\n" % (len(values), white) + pixels


@contextmanager
def inputs(scan=row(GOOD_STRIP), patches=SIX_PATCHES, photo=row([0, 204, 255])):
    """Makes a temporary folder that holds the tool's three inputs."""
    with tempfile.TemporaryDirectory() as name:
        folder = Path(name)
        (folder / "scan.pgm").write_bytes(scan)
        (folder / "patches.txt").write_text(patches)
        (folder / "photo.pgm").write_bytes(photo)
        yield folder


def call(folder, out, flags=(), **options):
    options = {"stdout": subprocess.PIPE, "stderr": subprocess.PIPE, **options}
    return subprocess.run([TOOL, *flags, "scan.pgm", "patches.txt", "photo.pgm", out], cwd=folder, **options)


def run(out="negative.pgm", flags=(), **files):
    """Returns the tool's exit code, what it printed, and the negative, if it wrote one."""
    with inputs(**files) as folder:
        done = call(folder, out, flags, text=True)
        negative = folder / out
        return done.returncode, done.stdout + done.stderr, negative.read_bytes() if negative.exists() else None


class Tool(unittest.TestCase):
    def test_a_good_strip_gives_a_negative(self):
        self.assertEqual(run(), (0, GOOD_REPORT, row([204, 51, 0])))

    def test_depths_can_be_mixed(self):
        deep_scan = row([tone * 256 + 1 for tone in GOOD_STRIP], 65535)
        self.assertEqual(run(scan=deep_scan)[2], row([204, 51, 0]))

        # Each step from black takes two of ink, since the paper is slow there.
        self.assertEqual(run(photo=row([0, 1, 65535], 65535))[2], row([52428, 52426, 0], 65535))

    def test_a_header_may_have_comments(self):
        self.assertEqual(run(photo=b"P5\n# from a scanner\n1 1\n255\n\0")[2], row([204]))

    def test_a_comment_may_touch_a_number(self):
        self.assertEqual(run(photo=b"P5\n1 1# from a scanner\n255\n\0")[2], row([204]))

    def test_white_space_and_comments_separate_any_two_fields(self):
        for gap, place in product([b" ", b"\t", b"\r\n", b"#\n", b"# 9\r", b" # 9\r\n", b"#a\n#b\n "], range(3)):
            gaps = [gap if i == place else b"\n" for i in range(3)]
            with self.subTest(gaps=gaps):
                self.assertEqual(run(photo=b"P5%s2%s1%s255\n#\n" % tuple(gaps)), run(photo=row(b"#\n")))

    def test_a_flat_strip_gives_no_negative(self):
        report = (
            "Distinguishable tones: 3. A negative needs 5, so none was made.\n"
            "Flat patches: 1 (0%), 2 (20%), 3 (40%), 5 (80%), 6 (100%)\n"
        )
        self.assertEqual(run(scan=row([40, 40, 41, 140, 240, 238])), (1, report, None))

    def test_a_list_with_no_patches_gives_no_negative(self):
        report = "Distinguishable tones: 0. A negative needs 5, so none was made.\nFlat patches: none\n"
        self.assertEqual(run(patches="# a comment\n"), (1, report, None))

    def test_a_tie_draws_a_contour_and_a_near_tie_does_not(self):
        for third, negative in [(140, [153, 102]), (141, [129, 128])]:
            outcome = run(scan=row([40, 80, third, 140, 200, 240]), photo=row([127, 128]))
            self.assertEqual(outcome, made(5, "0% to 100%", "3 (40%), 4 (60%)", negative))

    def test_a_blot_on_the_clear_patch_is_believed(self):
        rest, light_end = [40, 40, 60, 100, 140, 180, 220, 240, 240, 240], "9 (80%), 10 (90%), 11 (100%)"
        for first, expected in [
            (40, made(7, "20% to 80%", f"1 (0%), 2 (10%), 3 (20%), {light_end}", [204, 166, 51])),
            (10, made(8, "0% to 80%", f"2 (10%), 3 (20%), {light_end}", [255, 184, 51])),
        ]:
            self.assertEqual(run_limited(None, [first, *rest], TENTHS), expected)

    def test_a_bad_picture_is_refused(self):
        for photo, why in [
            (b"", "not a binary PGM"),
            (b"P6\n1 1\n255\nrgb", "not a binary PGM"),
            (b"P5\n-1 1\n255\nx", "not a binary PGM"),
            (b"P5\n4294967297 1\n255\nx", "not a binary PGM"),
            (b"P5\n1 1\n1023\nxx", "not 8 or 16 bits deep"),
            (b"P5\n2 1\n255\nx", "ends before its last pixel"),
            (b"P5\n4294967295 4294967295\n65535\nx", "too large for memory"),
        ]:
            self.assertEqual(run(photo=photo), (2, f"negative: photo.pgm: {why}\n", None))

    def test_a_header_that_ends_in_cr_lf_does_not_shift_the_pixels(self):
        photo = b"P5\r\n2 1\r\n65535\r\n\x10\xff\x20\x00"
        self.assertEqual(run(photo=photo), (2, "negative: photo.pgm: has more bytes than its header says\n", None))

    def test_a_header_has_to_account_for_the_whole_picture(self):
        long_gaps = [b"\r\n", b" \n", b"\n\n", b"\n#\n", b"#\n\n"]
        for name, white, last in product(["scan", "photo"], [255, 65535], [10, 32, 240]):
            good = row([tone * (white // 255) for tone in GOOD_STRIP + [last]], white)
            end = b"%d\n" % white
            refusal = (2, f"negative: {name}.pgm: has more bytes than its header says\n", None)
            for picture, expected in [
                *((good.replace(end, end[:-1] + gap, 1), refusal) for gap in long_gaps),
                (good.replace(b"7 1", b"5 1", 1), refusal),
                (good + good, refusal),
                (good + b"\n", run(**{name: good})),  # Some programs end every file with a newline.
            ]:
                with self.subTest(name=name, picture=picture):
                    self.assertEqual(run(**{name: picture}), expected)

    def test_a_bad_line_is_named(self):
        message = "negative: patches.txt: line 9 isn't x, y, width, height and ink from 0 to 100\n"
        for line in ["0 0 1 1", "0 0 1 1 5 5", "-1 0 1 1 5", "0.5 0 1 1 5", "0 0 1 1 101", "0 0 1 1 nan"]:
            self.assertEqual(run(patches=SIX_PATCHES + line), (2, message, None))

    def test_a_patch_outside_the_scan_is_named(self):
        message = "negative: patches.txt: patch 7 is empty, or isn't inside the scan\n"
        self.assertEqual(run(patches=SIX_PATCHES + "6 0 1 1 50"), (2, message, None))

    def test_inks_from_0_to_1_are_refused(self):
        patches = "".join(f"{i} 0 1 1 {i / 5}\n" for i in range(6))
        message = "negative: patches.txt: its usable inks are nearly the same. Are they in percent?\n"
        self.assertEqual(run(patches=patches), (2, message, None))


def run_steps(tones):
    """Runs the tool on a strip whose inks go from 0 to 100% in equal steps."""
    patches = "".join(f"{i} 0 1 1 {100 * i / (len(tones) - 1)}\n" for i in range(len(tones)))
    return run(scan=row(tones), patches=patches, photo=row([0, 85, 255]))


class SpoiledPatches(unittest.TestCase):
    def test_they_are_listed_with_the_negative(self):
        report = (
            "Distinguishable tones: 9\nUsable ink: 0% to 100%\n"
            "Flat patches: none\nSpoiled patches: 4 (30%), 10 (90%)\n"
        )
        tones = [40, 60, 80, 240, 120, 140, 160, 180, 200, 40, 240]
        self.assertEqual(run_steps(tones), (0, report, row([255, 170, 0])))

    def test_they_are_listed_with_too_few_tones(self):
        report = (
            "Distinguishable tones: 4. A negative needs 5, so none was made.\n"
            "Flat patches: 2 (20%), 3 (40%)\nSpoiled patches: 1 (0%)\n"
        )
        self.assertEqual(run_steps([240, 40, 40, 100, 160, 220]), (1, report, None))

    def test_too_many_of_them_give_no_negative(self):
        report = (
            "Distinguishable tones: 7. No negative was made, since too many patches are spoiled.\n"
            "Flat patches: none\nSpoiled patches: 4 (30%), 5 (40%), 6 (50%), 7 (60%)\n"
        )
        self.assertEqual(run_steps([40, 60, 80, 170, 170, 130, 140, 180, 200, 220, 240]), (1, report, None))


STEEP_MIDDLE = [40, 60, 100, 180, 220, 240]
UP_TO_THE_SMEARS = [40, 60, 80, 100, 120, 140, 160, 180]
TENTHS = range(0, 101, 10)
BAD_LIMIT = "negative: --max-ink: needs a number from 0 to 100, with no % sign\n"


def run_limited(percent, tones=STEEP_MIDDLE, inks=range(0, 101, 20), photo=row([0, 51, 255])):
    patches = "".join(f"{i} 0 1 1 {ink}\n" for i, ink in enumerate(inks))
    flags = [] if percent is None else ["--max-ink", str(percent)]
    return run(flags=flags, scan=row(tones), patches=patches, photo=photo)


def made(tones, usable, flat, negative):
    return 0, f"Distinguishable tones: {tones}\nUsable ink: {usable}\nFlat patches: {flat}\n", row(negative)


class InkLimit(unittest.TestCase):
    def test_the_whole_photograph_fits_under_it(self):
        ramp = row([0, 51, 102, 153, 204, 255])
        self.assertEqual(run_limited(75, photo=ramp), made(5, "0% to 75%", "none", [255, 186, 148, 126, 105, 64]))
        self.assertEqual(run_limited(80), made(5, "0% to 80%", "none", [255, 184, 51]))
        self.assertEqual(run_limited(72.5), made(5, "0% to 73%", "none", [255, 187, 70]))
        self.assertEqual(run_limited(75, photo=row([0, 32768, 65535], 65535))[2], row([65535, 35226, 16384], 65535))

    def test_a_flat_light_end_is_only_listed_if_it_counts(self):
        tones, flat = [40, 60, 100, 180, 240, 240], "5 (80%), 6 (100%)"
        for percent in [None, 81, 95, 100]:
            self.assertEqual(run_limited(percent, tones), made(5, "0% to 80%", flat, [255, 179, 51]))
        self.assertEqual(run_limited(80, tones), made(5, "0% to 80%", "none", [255, 179, 51]))
        self.assertEqual(run_limited(75, tones), made(5, "0% to 75%", "none", [255, 182, 64]))

    def test_black_keeps_its_ink(self):
        self.assertEqual(run_limited(85, GOOD_STRIP), made(5, "20% to 85%", "1 (0%), 2 (20%)", [204, 144, 38]))

    def test_white_gets_it_even_in_a_flat_stretch(self):
        tones, inks = [40, 80, 120, 160, 200, 200, 205], [0, 20, 40, 60, 70, 75, 100]
        self.assertEqual(run_limited(75.01, tones, inks, row([0, 254, 255]))[2], row([255, 77, 64]))

    def test_smears_beyond_it_are_ignored(self):
        for smear in [135, 60]:
            outcome = run_limited(70, UP_TO_THE_SMEARS + [smear] * 3, TENTHS)
            self.assertEqual(outcome, made(8, "0% to 70%", "none", [255, 219, 76]))

    def test_ignored_patches_keep_their_numbers_and_have_to_be_in_the_scan(self):
        tones, inks = [135, 135, 135, 180, 160, 140, 120, 100, 80, 40, 40], TENTHS[::-1]
        self.assertEqual(run_limited(70, tones, inks), made(7, "10% to 70%", "10 (10%), 11 (0%)", [229, 212, 76]))

        patches = "".join(f"{i or 11} 0 1 1 {ink}\n" for i, ink in enumerate(inks))
        message = "negative: patches.txt: patch 1 is empty, or isn't inside the scan\n"
        self.assertEqual(run(flags=["--max-ink", "70"], scan=row(tones), patches=patches), (2, message, None))

    def test_the_first_ink_above_it_can_be_spoiled(self):
        report = "Distinguishable tones: 8\nUsable ink: 0% to 70%\nFlat patches: none\nSpoiled patches: 9 (80%)\n"
        self.assertEqual(run_limited(75, UP_TO_THE_SMEARS + [60] * 3, TENTHS), (0, report, row([255, 219, 76])))

    def test_the_next_ink_does_not_count_in_place_of_a_spoiled_one(self):
        outcome = run_limited(75, UP_TO_THE_SMEARS + [220], [*TENTHS[:8], 90])
        self.assertEqual(outcome, made(9, "0% to 75%", "none", [255, 217, 64]))

        report = "Distinguishable tones: 8\nUsable ink: 0% to 70%\nFlat patches: none\nSpoiled patches: 9 (80%)\n"
        self.assertEqual(run_limited(75, UP_TO_THE_SMEARS + [60, 220], TENTHS[:10]), (0, report, row([255, 219, 76])))

    def test_it_is_written_and_rounded_as_the_ink_of_a_patch(self):
        white = row([65535], 65535)
        for percent in ["90", "85.0007", "+81", "8.3e1", "0x55", " 99.9999 "]:
            as_a_patch = run_limited(None, inks=[0, 20, 40, 60, 80, percent], photo=white)
            self.assertEqual((as_a_patch[0], run_limited(percent, photo=white)), (0, as_a_patch))

    def test_anything_else_is_refused(self):
        for percent in ["101", "-1", "75%", "nan", "inf", "", "100.001", "7 5", "75,5"]:
            self.assertEqual(run_limited(percent), (2, BAD_LIMIT, None))
        self.assertEqual(run(flags=["--max-ink"]), (2, BAD_LIMIT, None))

    def test_it_comes_before_just_four_files(self):
        usage = (
            "negative: usage: negative [--max-ink PERCENT] SCAN.pgm PATCHES.txt PHOTO.pgm NEGATIVE.pgm, "
            "or --chart COLUMNS ROWS SIDE CHART.pgm\n"
        )
        for args, message in [
            ("--max-ink", BAD_LIMIT),
            ("--max-ink 75 scan.pgm patches.txt photo.pgm", usage),
            ("--max-ink 75 --chart 3 3 1 chart.pgm", usage),
            ("scan.pgm patches.txt photo.pgm negative.pgm --max-ink 75", usage),
        ]:
            with self.subTest(args=args), inputs() as folder:
                before = contents(folder)
                done = subprocess.run([TOOL, *args.split()], cwd=folder, capture_output=True, text=True)
                self.assertEqual((done.returncode, done.stderr, contents(folder)), (2, message, before))

    def test_one_that_leaves_too_little_ink_is_refused(self):
        message = "negative: --max-ink: has to be at least 4 levels of 255 (1.6%) above the start of the usable ink\n"
        self.assertEqual(run_limited(1, [40, 80, 120, 160, 200], [0, 0.3, 0.6, 0.9, 50]), (2, message, None))
        inks = [0, 20, 20.1, 20.2, 20.3, 100]
        self.assertEqual(run_limited(21.5, GOOD_STRIP, inks), (2, message, None))
        self.assertEqual(run_limited(21.6, GOOD_STRIP, inks, row([0, 255]))[2], row([204, 200]))

    def test_one_that_leaves_too_few_tones_is_refused(self):
        for percent, tones in [(0, 1), (0.75, 2), (20, 2), (21.5, 3), (60, 4)]:
            report = f"Distinguishable tones: {tones}. A negative needs 5, so none was made.\nFlat patches: none\n"
            self.assertEqual(run_limited(percent), (1, report, None))

    def test_a_refused_strip_is_reported_as_the_patches_that_count_are_without_it(self):
        for tones, inks, percent, counted in [
            ([40] * 6, range(0, 101, 20), 0, 1),
            ([40] * 6, range(0, 101, 20), 75, 5),
            (STEEP_MIDDLE, [0, 0.2, 0.4, 0.6, 0.8, 1], 0, 1),
            (STEEP_MIDDLE, [0, 0.2, 0.4, 0.6, 0.8, 1], 75, 6),
        ]:
            self.assertEqual(run_limited(percent, tones, inks), run_limited(None, tones, inks[:counted]))


LINE_ENDS = ["\n", "\r\n", "\r"]
EVEN_STRIP = [40, 80, 120, 160, 200, 240]
EVEN_LINES = [f"{i} 0 1 1 {i * 20}" for i in range(6)]
EVEN_OUTCOME = (0, "Distinguishable tones: 6\nUsable ink: 0% to 100%\nFlat patches: none\n", row([255, 204, 0]))


def run_even_strip(patches):
    return run(scan=row(EVEN_STRIP), patches=patches, photo=row([0, 51, 255]))


def with_second_line(line):
    return "\n".join([EVEN_LINES[0], line, *EVEN_LINES[2:]]) + "\n"


def bad_line(number):
    return 2, f"negative: patches.txt: line {number} isn't x, y, width, height and ink from 0 to 100\n", None


def patch_in(line):
    """Returns a line's five numbers, or None if it isn't a patch."""
    try:
        *box, ink = map(float, line.partition("#")[0].split())
    except ValueError:
        return None
    is_patch = len(box) == 4 and all(0 <= n < 2**32 and n.is_integer() for n in box) and 0 <= ink <= 100
    return (*box, ink) if is_patch else None


class PatchFile(unittest.TestCase):
    def test_a_mistyped_patch_is_refused(self):
        self.assertEqual(run_even_strip(with_second_line("1 0 1 1 20")), EVEN_OUTCOME)
        self.assertEqual(run_even_strip(with_second_line("1 0 1 1.0.20")), bad_line(2))
        self.assertEqual(run_even_strip(with_second_line("1 0 1 1+20")), bad_line(2))

    def test_a_line_with_any_typo_is_read_as_written_or_refused(self):
        for good in ["1 0 1 1 20", "1.0 +0 1e0 1. .25"]:
            for at, lost, typed in product(range(1, len(good) + 1), [0, 1], ["", *"1 \t.,+-ex#\0"]):
                line = good[:at] + typed + good[at + lost :]
                patch = patch_in(line)
                expected = run_even_strip(with_second_line("%d %d %d %d %f" % patch)) if patch else bad_line(2)
                with self.subTest(line=line):
                    self.assertEqual(run_even_strip(with_second_line(line)), expected)

    def test_a_comment_ends_at_a_cr(self):
        self.assertEqual(run_even_strip("\r".join(["# strip", *EVEN_LINES, ""])), EVEN_OUTCOME)

    def test_each_kind_of_line_end_ends_one_line(self):
        for first, last, ends in product(["# strip", " ", "#" * 9000], [[], [""]], product(LINE_ENDS, repeat=3)):
            for third, expected in [(EVEN_LINES[1], EVEN_OUTCOME), ("1 0 1", bad_line(3))]:
                rest = [EVEN_LINES[0], third, *EVEN_LINES[2:], *last]
                patches = first + "".join(ends[i % 3] + line for i, line in enumerate(rest))
                with self.subTest(patches=patches[-100:]):
                    self.assertEqual(run_even_strip(patches), expected)

    def test_empty_lines_are_counted_however_they_end(self):
        for gap in map("".join, product(LINE_ENDS, repeat=3)):
            with self.subTest(gap=gap):
                self.assertEqual(run_even_strip(gap + "1 0 1"), bad_line(len(gap.splitlines()) + 1))


def contents(folder):
    return {file.name: file.read_bytes() if file.exists() else None for file in folder.iterdir()}


BAD_GRID = "a chart has 1 to 32 columns, 1 to 32 rows, and 9 to 512 cells"
SMALL_CHART = b"P5\n5 5\n255\n" + bytes(
    [0, 0, 255, 255, 0, 255, 0, 64, 127, 255, 255, 191, 255, 191, 255, 255, 127, 64, 0, 255, 0, 255, 255, 255, 0]
)


def draw(*args, earlier=None, **options):
    """Returns the exit code of `--chart`, its two streams, and what's then in its folder."""
    with tempfile.TemporaryDirectory() as name:
        folder = Path(name)
        if earlier:
            (folder / "chart.pgm").write_bytes(earlier)
        done = subprocess.run([TOOL, "--chart", *map(str, args)], cwd=folder, capture_output=True, **options)
        return done.returncode, done.stdout, done.stderr.decode(), contents(folder)


class DrawingAChart(unittest.TestCase):
    def test_it_goes_to_a_file_or_a_pipe(self):
        self.assertEqual(draw(3, 3, 1, "chart.pgm"), (0, b"", "", {"chart.pgm": SMALL_CHART}))
        self.assertEqual(draw(3, 3, 1, "/dev/stdout"), (0, SMALL_CHART, "", {}))

    def test_columns_come_before_rows(self):
        self.assertTrue(draw(6, 7, 10, "/dev/stdout")[1].startswith(b"P5\n80 90\n255\n"))

    def test_anything_outside_the_limits_is_refused(self):
        bad_side = "a cell's side is a whole number of pixels, from 1 to 1000"
        typos = ["0", "-3", "3.5", "3x", "3 3", "", "nan", 2**32 + 3]
        for args, why in [
            *((grid + (1,), BAD_GRID) for grid in [(2, 4), (33, 1), (27, 19)]),
            *(((typo, 3, 1), BAD_GRID) for typo in typos),
            *(((3, typo, 1), BAD_GRID) for typo in typos),
            *(((3, 3, typo), bad_side) for typo in [1001, *typos]),
        ]:
            with self.subTest(args=args):
                self.assertEqual(draw(*args, "chart.pgm"), (2, b"", f"negative: --chart: {why}\n", {}))

    def test_it_takes_four_arguments(self):
        usage = "negative: usage: negative --chart COLUMNS ROWS SIDE CHART.pgm\n"
        for args in [(), (3, 3, "chart.pgm"), (3, 3, 1, "chart.pgm", "more")]:
            self.assertEqual(draw(*args), (2, b"", usage, {}))

    def test_the_largest_is_drawn_to_its_last_row(self):
        with subprocess.Popen([TOOL, "--chart", "32", "16", "1000", "/dev/stdout"], stdout=subprocess.PIPE) as tool:
            self.assertEqual(tool.stdout.read(19), b"P5\n34000 18000\n255\n")
            small = draw(32, 16, 1, "/dev/stdout")[1][-34 * 18 :]
            for start in range(0, len(small), 34):
                line = b"".join(bytes([pixel]) * 1000 for pixel in small[start : start + 34])
                self.assertTrue(tool.stdout.read(34000 * 1000) == line * 1000)
            self.assertEqual((tool.stdout.read(), tool.wait()), (b"", 0))


def squares(columns, tones):
    """Returns a scan with a square of 16 pixels for each tone."""
    width, height = 16 * columns, 16 * len(tones) // columns
    pixels = bytes(tones[y // 16 * columns + x // 16] for y in range(height) for x in range(width))
    return b"P5\n%d %d\n255\n" % (width, height) + pixels


THINNING_COAT = squares(3, [228, 180, 132, 88, 40, 92, 148, 200, 252])
MISSED_SIXTH = squares(4, [240, 200, 160, 120, 80, 240, 40, 80, 120, 160, 200, 240])
CHART_LINE = "chart 3 3 0 0 48 0 48 48 0 48"
CHART_OUTCOME = (0, "Distinguishable tones: 5\nUsable ink: 0% to 100%\nFlat patches: none\n", row([255, 170, 0]))


def run_chart(patches, scan=THINNING_COAT):
    return run(scan=scan, patches=patches, photo=row([0, 85, 255]))


def bad_chart(number):
    why = f"line {number} isn't chart, columns, rows, and x and y for four corners, in whole numbers"
    return 2, f"negative: patches.txt: {why}\n", None


class ChartLines(unittest.TestCase):
    def test_a_thinning_coat_cancels_out_from_either_corner(self):
        self.assertEqual(run_chart(CHART_LINE), CHART_OUTCOME)
        self.assertEqual(run_chart("chart 3 3 48 48 0 48 0 0 48 0"), CHART_OUTCOME)

    def test_its_patches_count_under_a_limit_as_any_others_do(self):
        too_few = "Distinguishable tones: 4. A negative needs 5, so none was made.\nFlat patches: none\n"
        for percent, expected in [("90", made(5, "0% to 90%", "none", [255, 209, 25])), ("74", (1, too_few, None))]:
            outcome = run(flags=["--max-ink", percent], scan=THINNING_COAT, patches=CHART_LINE, photo=row([0, 51, 255]))
            self.assertEqual(outcome, expected)

    def test_only_the_patches_have_to_be_inside_the_scan(self):
        self.assertEqual(run_chart(CHART_LINE.replace("48", "49")), CHART_OUTCOME)
        for far, first_outside in [("60", 3), ("4294967295", 1)]:
            message = f"negative: patches.txt: patch {first_outside} is empty, or isn't inside the scan\n"
            self.assertEqual(run_chart(CHART_LINE.replace("48", far)), (2, message, None))

    def test_its_patches_are_numbered_from_its_place_in_the_list(self):
        typed, chart = "0 0 16 16 100", "chart 4 3 0 0 64 0 64 48 0 48"
        for lines, spoiled in [
            ([typed, chart], "7 (0%)"),
            ([chart, typed], "6 (0%)"),
            ([chart, typed, "chart 4 3 64 48 0 48 0 0 64 0", "16 16 16 16 0"], "6 (0%), 20 (0%), 26 (0%)"),
        ]:
            report = f"Distinguishable tones: 6\nUsable ink: 0% to 100%\nFlat patches: none\nSpoiled patches: {spoiled}\n"
            self.assertEqual(run_chart("\n".join(lines), MISSED_SIXTH), (0, report, row([255, 170, 0])))

    def test_it_has_the_spaces_comments_and_numbers_of_any_line(self):
        for end in LINE_ENDS:
            self.assertEqual(run_chart(f"# scan{end} \tchart\t3  3.0 +0 0 48 0 0x30 48 0 48# top{end}"), CHART_OUTCOME)

    def test_a_mistyped_one_is_named(self):
        for line in [
            "chart",
            "chart 3 3 0 0 48 0 48 48 0",
            "chart 3 3 0 0 48 0 48 48 0 48 7",
            "chart 3 3 0 0 48 0 48 48 0 48\0 7",
            "chart3 3 0 0 48 0 48 48 0 48",
            "charts 3 3 0 0 48 0 48 48 0 48",
            "chart 3 3 0 0 48.5 0 48 48 0 48",
        ]:
            with self.subTest(line=line):
                self.assertEqual(run_chart("# scan\n" + line), bad_chart(2))

    def test_each_of_its_numbers_has_to_be_whole_and_in_range(self):
        for at, typo in product(range(1, 11), ["{}.5", "{}x", "{},", "-1", "nan", "inf", "4294967296", "4294967299"]):
            words = CHART_LINE.split()
            words[at] = typo.format(words[at])
            with self.subTest(words=words):
                self.assertEqual(run_chart(" ".join(words)), bad_chart(1))

    def test_a_refused_one_is_named_with_its_reason(self):
        for line, why in [
            ("chart 2 4 0 0 48 0 48 48 0 48", BAD_GRID),
            ("chart 3 3 0 0 48 0 0 48 48 48", "the corners' outline crosses itself, is dented, or has three on a line"),
            ("chart 3 3 0 0 6 0 6 6 0 6", "a cell is too small for a patch of one pixel"),
        ]:
            for first in ["# scan", CHART_LINE]:
                message = f"negative: patches.txt: line 2 is refused: {why}\n"
                self.assertEqual(run_chart(f"{first}\n{line}\n"), (2, message, None))


def darkroom(*args):
    subprocess.run([sys.executable, "examples/darkroom.py", *args], check=True)


def worst_error(folder):
    """Makes and prints the folder's negative, and returns how far its ramp strays from a straight line."""
    files = [folder / file for file in ["scan.pgm", "patches.txt", "photo.pgm", "negative.pgm"]]
    subprocess.run([TOOL, *files], check=True, capture_output=True)
    darkroom("print", folder / "negative.pgm", folder / "print.ppm")
    ramp = (folder / "print.ppm").read_bytes()[-512 * 3 :: 3]  # The red of the last row, which goes from 8 to 244.
    return max(abs(red - (8 + 236 * x / 511)) for x, red in enumerate(ramp))


class Demo(unittest.TestCase):
    def test_the_sample_prints_evenly(self):
        with tempfile.TemporaryDirectory() as name:
            darkroom("samples", name)

            # A plain negative's ramp strays by 61, and the sample's clouded patch accounts for most of
            # what's left.
            self.assertLessEqual(worst_error(Path(name)), 8)

    def test_a_crooked_chart_on_an_uneven_coat_prints_evenly_from_either_corner(self):
        with tempfile.TemporaryDirectory() as name:
            folder = Path(name)
            darkroom("samples", folder)
            subprocess.run([TOOL, "--chart", "6", "7", "40", folder / "chart.pgm"], check=True)
            darkroom("scan", folder / "chart.pgm", folder / "scan.pgm")

            negatives = set()
            for corners in ["79 45 317 74 283 352 45 322", "283 352 45 322 79 45 317 74"]:
                (folder / "patches.txt").write_text(f"chart 6 7 {corners}")
                self.assertLessEqual(worst_error(folder), 4)
                negatives.add((folder / "negative.pgm").read_bytes())
            self.assertEqual(len(negatives), 1)


if __name__ == "__main__":
    unittest.main()
