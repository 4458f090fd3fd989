"""Tests what the tool reads and what it answers. How it saves is in test_saving.py."""
import subprocess
import sys
import unittest
from itertools import product

from harness import (
    CONVERT, DRAW, FIFTHS, GOOD, GOOD_OUTCOME, MISSED_SIXTH, SMALL_CHART, STEEP, TENTHS, TOO_SPOILED, TOOL, Inputs,
    call, contents, empty_folder, folder_with, gave_up, made, patch_lines, refused, row, run, squares,
    too_few_tones, too_many_spoiled,
)

EVEN = Inputs(scan=[40, 80, 120, 160, 200, 240], patches=FIFTHS, photo=[0, 51, 255])
EVEN_OUTCOME = made(6, "0% to 100%", [255, 204, 0])
EVEN_LINES = patch_lines(EVEN.patches).splitlines()

THINNING_COAT = Inputs(
    scan=squares(3, [228, 180, 132, 88, 40, 92, 148, 200, 252]),
    patches="chart 3 3 0 0 48 0 48 48 0 48",
    photo=[0, 85, 255],
)
THINNING_OUTCOME = made(5, "0% to 100%", [255, 170, 0])

UP_TO_THE_SMEARS = [40, 60, 80, 100, 120, 140, 160, 180]
LINE_ENDS = ["\n", "\r\n", "\r"]
BAD_LIMIT = "needs a number from 0 to 100, with no % sign"
BAD_GRID = "a chart has 1 to 32 columns, 1 to 32 rows, and 9 to 512 cells"


def bad_line(number):
    return refused("patches.txt", f"line {number} isn't x, y, width, height and ink from 0 to 100")


def bad_chart(number):
    why = f"line {number} isn't chart, columns, rows, and x and y for four corners, in whole numbers"
    return refused("patches.txt", why)


def bad_patch(number):
    return refused("patches.txt", f"patch {number} is empty, or isn't inside the scan")


def with_second_line(line):
    return "\n".join([EVEN_LINES[0], line, *EVEN_LINES[2:]]) + "\n"


def patch_in(line):
    """Returns a line's five numbers, or None if it isn't a patch."""
    try:
        *box, ink = map(float, line.partition("#")[0].split())
    except ValueError:
        return None
    is_patch = len(box) == 4 and all(0 <= n < 2**32 and n.is_integer() for n in box) and 0 <= ink <= 100
    return (*box, ink) if is_patch else None


def darkroom(*args):
    subprocess.run([sys.executable, "examples/darkroom.py", *args], check=True)


def worst_error(folder):
    """Makes and prints the folder's negative, and returns how far its ramp strays from a straight line."""
    assert call(folder, *CONVERT, "negative.pgm").code == 0
    darkroom("print", folder / "negative.pgm", folder / "print.ppm")
    ramp = (folder / "print.ppm").read_bytes()[-512 * 3 :: 3]  # The red of the last row, which goes from 8 to 244.
    return max(abs(red - (8 + 236 * x / 511)) for x, red in enumerate(ramp))


class Strips(unittest.TestCase):
    def test_a_good_strip_gives_a_negative(self):
        self.assertEqual(run(), GOOD_OUTCOME)

    def test_a_flat_strip_gives_no_negative(self):
        flat = "1 (0%), 2 (20%), 3 (40%), 5 (80%), 6 (100%)"
        self.assertEqual(run(scan=[40, 40, 41, 140, 240, 238]), too_few_tones(3, flat))

    def test_a_list_with_no_patches_gives_no_negative(self):
        self.assertEqual(run(patches="# a comment\n"), too_few_tones(0))

    def test_a_tie_draws_a_contour_and_a_near_tie_does_not(self):
        for third, negative in [(140, [153, 102]), (141, [129, 128])]:
            outcome = run(scan=[40, 80, third, 140, 200, 240], photo=[127, 128])
            self.assertEqual(outcome, made(5, "0% to 100%", negative, flat="3 (40%), 4 (60%)"))

    def test_a_blot_on_the_clear_patch_is_believed(self):
        rest, light_end = [40, 40, 60, 100, 140, 180, 220, 240, 240, 240], "9 (80%), 10 (90%), 11 (100%)"
        for first, expected in [
            (40, made(7, "20% to 80%", [204, 166, 51], flat=f"1 (0%), 2 (10%), 3 (20%), {light_end}")),
            (10, made(8, "0% to 80%", [255, 184, 51], flat=f"2 (10%), 3 (20%), {light_end}")),
        ]:
            self.assertEqual(run(Inputs([first, *rest], TENTHS, [0, 51, 255])), expected)

    def test_a_patch_outside_the_scan_is_named(self):
        self.assertEqual(run(patches=GOOD.patches + "6 0 1 1 50"), bad_patch(7))

    def test_inks_from_0_to_1_are_refused(self):
        why = "its usable inks are nearly the same. Are they in percent?"
        self.assertEqual(run(patches=[ink / 100 for ink in FIFTHS]), refused("patches.txt", why))

    def test_spoiled_patches_are_listed_with_the_negative(self):
        inputs = Inputs([40, 60, 80, 240, 120, 140, 160, 180, 200, 40, 240], TENTHS, [0, 85, 255])
        self.assertEqual(run(inputs), made(9, "0% to 100%", [255, 170, 0], spoiled="4 (30%), 10 (90%)"))

    def test_spoiled_patches_are_listed_with_too_few_tones(self):
        inputs = Inputs([240, 40, 40, 100, 160, 220], FIFTHS, [0, 85, 255])
        self.assertEqual(run(inputs), too_few_tones(4, flat="2 (20%), 3 (40%)", spoiled="1 (0%)"))

    def test_too_many_spoiled_patches_give_no_negative(self):
        inputs = Inputs(TOO_SPOILED, TENTHS, [0, 85, 255])
        self.assertEqual(run(inputs), too_many_spoiled(7, "4 (30%), 5 (40%), 6 (50%), 7 (60%)"))


class InkLimit(unittest.TestCase):
    def test_the_whole_photograph_fits_under_it(self):
        ramp, deep = [0, 51, 102, 153, 204, 255], row([0, 32768, 65535], 65535)
        self.assertEqual(run(STEEP, max_ink=75, photo=ramp), made(5, "0% to 75%", [255, 186, 148, 126, 105, 64]))
        self.assertEqual(run(STEEP, max_ink=80), made(5, "0% to 80%", [255, 184, 51]))
        self.assertEqual(run(STEEP, max_ink=72.5), made(5, "0% to 73%", [255, 187, 70]))
        self.assertEqual(run(STEEP, max_ink=75, photo=deep).negative, row([65535, 35226, 16384], 65535))

    def test_a_flat_light_end_is_only_listed_if_it_counts(self):
        inputs, flat = STEEP._replace(scan=[40, 60, 100, 180, 240, 240]), "5 (80%), 6 (100%)"
        for max_ink in [None, 81, 95, 100]:
            self.assertEqual(run(inputs, max_ink), made(5, "0% to 80%", [255, 179, 51], flat))
        self.assertEqual(run(inputs, max_ink=80), made(5, "0% to 80%", [255, 179, 51]))
        self.assertEqual(run(inputs, max_ink=75), made(5, "0% to 75%", [255, 182, 64]))

    def test_black_keeps_its_ink(self):
        expected = made(5, "20% to 85%", [204, 144, 38], flat="1 (0%), 2 (20%)")
        self.assertEqual(run(STEEP, max_ink=85, scan=GOOD.scan), expected)

    def test_white_gets_it_even_in_a_flat_stretch(self):
        inputs = Inputs([40, 80, 120, 160, 200, 200, 205], [0, 20, 40, 60, 70, 75, 100], [0, 254, 255])
        self.assertEqual(run(inputs, max_ink=75.01).negative, row([255, 77, 64]))

    def test_smears_beyond_it_are_ignored(self):
        for smear in [135, 60]:
            inputs = Inputs(UP_TO_THE_SMEARS + [smear] * 3, TENTHS, [0, 51, 255])
            self.assertEqual(run(inputs, max_ink=70), made(8, "0% to 70%", [255, 219, 76]))

    def test_ignored_patches_keep_their_numbers_and_have_to_be_in_the_scan(self):
        inputs = Inputs([135, 135, 135, 180, 160, 140, 120, 100, 80, 40, 40], TENTHS[::-1], [0, 51, 255])
        self.assertEqual(run(inputs, max_ink=70), made(7, "10% to 70%", [229, 212, 76], flat="10 (10%), 11 (0%)"))

        first_outside = patch_lines(inputs.patches).replace("0", "11", 1)
        self.assertEqual(run(inputs, max_ink=70, patches=first_outside), bad_patch(1))

    def test_the_first_ink_above_it_can_be_spoiled(self):
        inputs = Inputs(UP_TO_THE_SMEARS + [60] * 3, TENTHS, [0, 51, 255])
        self.assertEqual(run(inputs, max_ink=75), made(8, "0% to 70%", [255, 219, 76], spoiled="9 (80%)"))

    def test_the_next_ink_does_not_count_in_place_of_a_spoiled_one(self):
        struck = Inputs(UP_TO_THE_SMEARS + [220], [*TENTHS[:8], 90], [0, 51, 255])
        self.assertEqual(run(struck, max_ink=75), made(9, "0% to 75%", [255, 217, 64]))

        whole = Inputs(UP_TO_THE_SMEARS + [60, 220], TENTHS[:10], [0, 51, 255])
        self.assertEqual(run(whole, max_ink=75), made(8, "0% to 70%", [255, 219, 76], spoiled="9 (80%)"))

    def test_it_is_written_and_rounded_as_the_ink_of_a_patch(self):
        white = row([65535], 65535)
        for percent in ["90", "85.0007", "+81", "8.3e1", "0x55", " 99.9999 "]:
            as_a_patch = run(STEEP, patches=[0, 20, 40, 60, 80, percent], photo=white)
            self.assertEqual((as_a_patch.code, run(STEEP, max_ink=percent, photo=white)), (0, as_a_patch))

    def test_anything_else_is_refused(self):
        for max_ink in ["101", "-1", "75%", "nan", "inf", "", "100.001", "7 5", "75,5"]:
            self.assertEqual(run(STEEP, max_ink), refused("--max-ink", BAD_LIMIT))

    def test_it_comes_before_just_four_files(self):
        usage = gave_up(
            "usage",
            "negative [--max-ink PERCENT] SCAN.pgm PATCHES.txt PHOTO.pgm NEGATIVE.pgm, "
            "or --chart COLUMNS ROWS SIDE CHART.pgm",
        )
        for args, expected in [
            ("--max-ink", gave_up("--max-ink", BAD_LIMIT)),
            ("--max-ink scan.pgm patches.txt photo.pgm negative.pgm", gave_up("--max-ink", BAD_LIMIT)),
            ("--max-ink 75 scan.pgm patches.txt photo.pgm", usage),
            ("--max-ink 75 --chart 3 3 1 chart.pgm", usage),
            ("scan.pgm patches.txt photo.pgm negative.pgm --max-ink 75", usage),
        ]:
            with self.subTest(args=args), folder_with() as folder:
                before = contents(folder)
                self.assertEqual((call(folder, *args.split()), contents(folder)), (expected, before))

    def test_one_that_leaves_too_little_ink_is_refused(self):
        too_low = refused("--max-ink", "has to be at least 4 levels of 255 (1.6%) above the start of the usable ink")
        inputs = Inputs([40, 80, 120, 160, 200], [0, 0.3, 0.6, 0.9, 50], [0, 51, 255])
        self.assertEqual(run(inputs, max_ink=1), too_low)

        inputs = Inputs(GOOD.scan, [0, 20, 20.1, 20.2, 20.3, 100], [0, 51, 255])
        self.assertEqual(run(inputs, max_ink=21.5), too_low)
        self.assertEqual(run(inputs, max_ink=21.6, photo=[0, 255]).negative, row([204, 200]))

    def test_one_that_leaves_too_few_tones_is_refused(self):
        for max_ink, tones in [(0, 1), (0.75, 2), (20, 2), (21.5, 3), (60, 4)]:
            self.assertEqual(run(STEEP, max_ink), too_few_tones(tones))

    def test_a_refused_strip_is_reported_as_the_patches_that_count_are_without_it(self):
        flat, crowded = STEEP._replace(scan=[40] * 6), STEEP._replace(patches=[0, 0.2, 0.4, 0.6, 0.8, 1])
        for inputs, max_ink, counted in [(flat, 0, 1), (flat, 75, 5), (crowded, 0, 1), (crowded, 75, 6)]:
            self.assertEqual(run(inputs, max_ink), run(inputs, patches=inputs.patches[:counted]))


class Pictures(unittest.TestCase):
    def test_depths_can_be_mixed(self):
        deep_scan = row([tone * 256 + 1 for tone in GOOD.scan], 65535)
        self.assertEqual(run(scan=deep_scan).negative, row([204, 51, 0]))

        # Each step from black takes two of ink, since the paper is slow there.
        self.assertEqual(run(photo=row([0, 1, 65535], 65535)).negative, row([52428, 52426, 0], 65535))

    def test_a_header_may_have_comments(self):
        self.assertEqual(run(photo=b"P5\n# from a scanner\n1 1\n255\n\0").negative, row([204]))

    def test_a_comment_may_touch_a_number(self):
        self.assertEqual(run(photo=b"P5\n1 1# from a scanner\n255\n\0").negative, row([204]))

    def test_white_space_and_comments_separate_any_two_fields(self):
        for gap, place in product([b" ", b"\t", b"\r\n", b"#\n", b"# 9\r", b" # 9\r\n", b"#a\n#b\n "], range(3)):
            gaps = [gap if i == place else b"\n" for i in range(3)]
            with self.subTest(gaps=gaps):
                self.assertEqual(run(photo=b"P5%s2%s1%s255\n#\n" % tuple(gaps)), run(photo=row(b"#\n")))

    def test_a_bad_picture_is_refused(self):
        for photo, why in [
            (b"", "not a binary PGM"),
            (b"P6\n1 1\n255\nrgb", "not a binary PGM"),
            (b"P5\n-1 1\n255\nx", "not a binary PGM"),
            (b"P5\n4294967297 1\n255\nx", "not a binary PGM"),
            (b"P5\n1 1\n1023\nxx", "not 8 or 16 bits deep"),
            (b"P5\n2 1\n255\nx", "ends before its last pixel"),
            (b"P5\n4294967295 4294967295\n65535\nx", "too large for memory"),
        ]:
            self.assertEqual(run(photo=photo), refused("photo.pgm", why))

    def test_a_header_that_ends_in_cr_lf_does_not_shift_the_pixels(self):
        photo = b"P5\r\n2 1\r\n65535\r\n\x10\xff\x20\x00"
        self.assertEqual(run(photo=photo), refused("photo.pgm", "has more bytes than its header says"))

    def test_a_header_has_to_account_for_the_whole_picture(self):
        long_gaps = [b"\r\n", b" \n", b"\n\n", b"\n#\n", b"#\n\n"]
        for name, white, last in product(["scan", "photo"], [255, 65535], [10, 32, 240]):
            good = row([tone * (white // 255) for tone in GOOD.scan + [last]], white)
            end = b"%d\n" % white
            refusal = refused(f"{name}.pgm", "has more bytes than its header says")
            for picture, expected in [
                *((good.replace(end, end[:-1] + gap, 1), refusal) for gap in long_gaps),
                (good.replace(b"7 1", b"5 1", 1), refusal),
                (good + good, refusal),
                (good + b"\n", run(**{name: good})),  # Some programs end every file with a newline.
            ]:
                with self.subTest(name=name, picture=picture):
                    self.assertEqual(run(**{name: picture}), expected)


class PatchFile(unittest.TestCase):
    def test_a_bad_line_is_named(self):
        for line in ["0 0 1 1", "0 0 1 1 5 5", "-1 0 1 1 5", "0.5 0 1 1 5", "0 0 1 1 101", "0 0 1 1 nan"]:
            self.assertEqual(run(patches=GOOD.patches + line), bad_line(9))

    def test_a_mistyped_patch_is_refused(self):
        self.assertEqual(run(EVEN, patches=with_second_line("1 0 1 1 20")), EVEN_OUTCOME)
        self.assertEqual(run(EVEN, patches=with_second_line("1 0 1 1.0.20")), bad_line(2))
        self.assertEqual(run(EVEN, patches=with_second_line("1 0 1 1+20")), bad_line(2))

    def test_a_line_with_any_typo_is_read_as_written_or_refused(self):
        for good in ["1 0 1 1 20", "1.0 +0 1e0 1. .25"]:
            for at, lost, typed in product(range(1, len(good) + 1), [0, 1], ["", *"1 \t.,+-ex#\0"]):
                line = good[:at] + typed + good[at + lost :]
                patch = patch_in(line)
                expected = run(EVEN, patches=with_second_line("%d %d %d %d %f" % patch)) if patch else bad_line(2)
                with self.subTest(line=line):
                    self.assertEqual(run(EVEN, patches=with_second_line(line)), expected)

    def test_a_comment_ends_at_a_cr(self):
        self.assertEqual(run(EVEN, patches="\r".join(["# strip", *EVEN_LINES, ""])), EVEN_OUTCOME)

    def test_each_kind_of_line_end_ends_one_line(self):
        for first, last, ends in product(["# strip", " ", "#" * 9000], [[], [""]], product(LINE_ENDS, repeat=3)):
            for third, expected in [(EVEN_LINES[1], EVEN_OUTCOME), ("1 0 1", bad_line(3))]:
                rest = [EVEN_LINES[0], third, *EVEN_LINES[2:], *last]
                patches = first + "".join(ends[i % 3] + line for i, line in enumerate(rest))
                with self.subTest(patches=patches[-100:]):
                    self.assertEqual(run(EVEN, patches=patches), expected)

    def test_empty_lines_are_counted_however_they_end(self):
        for gap in map("".join, product(LINE_ENDS, repeat=3)):
            with self.subTest(gap=gap):
                self.assertEqual(run(EVEN, patches=gap + "1 0 1"), bad_line(len(gap.splitlines()) + 1))


class ChartLines(unittest.TestCase):
    def test_a_thinning_coat_cancels_out_from_either_corner(self):
        self.assertEqual(run(THINNING_COAT), THINNING_OUTCOME)
        self.assertEqual(run(THINNING_COAT, patches="chart 3 3 48 48 0 48 0 0 48 0"), THINNING_OUTCOME)

    def test_its_patches_count_under_a_limit_as_any_others_do(self):
        for max_ink, expected in [(90, made(5, "0% to 90%", [255, 209, 25])), (74, too_few_tones(4))]:
            self.assertEqual(run(THINNING_COAT, max_ink, photo=[0, 51, 255]), expected)

    def test_only_the_patches_have_to_be_inside_the_scan(self):
        for far, expected in [("49", THINNING_OUTCOME), ("60", bad_patch(3)), ("4294967295", bad_patch(1))]:
            self.assertEqual(run(THINNING_COAT, patches=THINNING_COAT.patches.replace("48", far)), expected)

    def test_its_patches_are_numbered_from_its_place_in_the_list(self):
        typed, chart = "0 0 16 16 100", "chart 4 3 0 0 64 0 64 48 0 48"
        for lines, spoiled in [
            ([typed, chart], "7 (0%)"),
            ([chart, typed], "6 (0%)"),
            ([chart, typed, "chart 4 3 64 48 0 48 0 0 64 0", "16 16 16 16 0"], "6 (0%), 20 (0%), 26 (0%)"),
        ]:
            inputs = Inputs(MISSED_SIXTH, "\n".join(lines), [0, 85, 255])
            self.assertEqual(run(inputs), made(6, "0% to 100%", [255, 170, 0], spoiled=spoiled))

    def test_it_has_the_spaces_comments_and_numbers_of_any_line(self):
        for end in LINE_ENDS:
            patches = f"# scan{end} \tchart\t3  3.0 +0 0 48 0 0x30 48 0 48# top{end}"
            self.assertEqual(run(THINNING_COAT, patches=patches), THINNING_OUTCOME)

    def test_a_mistyped_one_is_named(self):
        for line in [
            "chart",
            "chart 3 3 0 0 48 0 48 48 0",
            "chart 3 3 0 0 48 0 48 48 0 48 7",
            "chart 3 3 0 0 48 0 48 48 0 48\0 7",
            "chart3 3 0 0 48 0 48 48 0 48",
            "charts 3 3 0 0 48 0 48 48 0 48",
            "chart 3 3 0 0 48.5 0 48 48 0 48",
        ]:
            with self.subTest(line=line):
                self.assertEqual(run(THINNING_COAT, patches="# scan\n" + line), bad_chart(2))

    def test_each_of_its_numbers_has_to_be_whole_and_in_range(self):
        for at, typo in product(range(1, 11), ["{}.5", "{}x", "{},", "-1", "nan", "inf", "4294967296", "4294967299"]):
            words = THINNING_COAT.patches.split()
            words[at] = typo.format(words[at])
            with self.subTest(words=words):
                self.assertEqual(run(THINNING_COAT, patches=" ".join(words)), bad_chart(1))

    def test_a_refused_one_is_named_with_its_reason(self):
        for line, why in [
            ("chart 2 4 0 0 48 0 48 48 0 48", BAD_GRID),
            ("chart 3 3 0 0 48 0 0 48 48 48", "the corners' outline crosses itself, is dented, or has three on a line"),
            ("chart 3 3 0 0 6 0 6 6 0 6", "a cell is too small for a patch of one pixel"),
        ]:
            for first in ["# scan", THINNING_COAT.patches]:
                outcome = run(THINNING_COAT, patches=f"{first}\n{line}\n")
                self.assertEqual(outcome, refused("patches.txt", f"line 2 is refused: {why}"))


class DrawingAChart(unittest.TestCase):
    def assert_gives(self, args, expected, files):
        with empty_folder() as folder:
            self.assertEqual((call(folder, *args), contents(folder)), (expected, files))

    def test_it_goes_to_a_file_or_a_pipe(self):
        self.assert_gives([*DRAW, "chart.pgm"], (0, b"", ""), {"chart.pgm": SMALL_CHART})
        self.assert_gives([*DRAW, "/dev/stdout"], (0, SMALL_CHART, ""), {})

    def test_columns_come_before_rows(self):
        self.assertTrue(call(None, "--chart", 6, 7, 10, "/dev/stdout").stdout.startswith(b"P5\n80 90\n255\n"))

    def test_anything_outside_the_limits_is_refused(self):
        bad_side = "a cell's side is a whole number of pixels, from 1 to 1000"
        typos = ["0", "-3", "3.5", "3x", "3 3", "", "nan", 2**32 + 3]
        for args, why in [
            *((grid + (1,), BAD_GRID) for grid in [(2, 4), (33, 1), (27, 19)]),
            *(((typo, 3, 1), BAD_GRID) for typo in typos),
            *(((3, typo, 1), BAD_GRID) for typo in typos),
            *(((3, 3, typo), bad_side) for typo in [1001, *typos]),
        ]:
            with self.subTest(args=args):
                self.assert_gives(["--chart", *args, "chart.pgm"], gave_up("--chart", why), {})

    def test_it_takes_four_arguments(self):
        usage = gave_up("usage", "negative --chart COLUMNS ROWS SIDE CHART.pgm")
        for args in [(), (3, 3, "chart.pgm"), (3, 3, 1, "chart.pgm", "more")]:
            self.assert_gives(["--chart", *args], usage, {})

    def test_the_largest_is_drawn_to_its_last_row(self):
        with subprocess.Popen([TOOL, "--chart", "32", "16", "1000", "/dev/stdout"], stdout=subprocess.PIPE) as tool:
            self.assertEqual(tool.stdout.read(19), b"P5\n34000 18000\n255\n")
            small = call(None, "--chart", 32, 16, 1, "/dev/stdout").stdout[-34 * 18 :]
            for start in range(0, len(small), 34):
                line = b"".join(bytes([pixel]) * 1000 for pixel in small[start : start + 34])
                self.assertTrue(tool.stdout.read(34000 * 1000) == line * 1000)
            self.assertEqual((tool.stdout.read(), tool.wait()), (b"", 0))


class Demo(unittest.TestCase):
    def test_the_sample_prints_evenly(self):
        with empty_folder() as folder:
            darkroom("samples", folder)

            # A plain negative's ramp strays by 61, and the sample's clouded patch accounts for most of
            # what's left.
            self.assertLessEqual(worst_error(folder), 8)

    def test_a_crooked_chart_on_an_uneven_coat_prints_evenly_from_either_corner(self):
        with empty_folder() as folder:
            darkroom("samples", folder)
            self.assertEqual(call(folder, "--chart", 6, 7, 40, "chart.pgm").code, 0)
            darkroom("scan", folder / "chart.pgm", folder / "scan.pgm")

            negatives = set()
            for corners in ["79 45 317 74 283 352 45 322", "283 352 45 322 79 45 317 74"]:
                (folder / "patches.txt").write_text(f"chart 6 7 {corners}")
                self.assertLessEqual(worst_error(folder), 4)
                negatives.add((folder / "negative.pgm").read_bytes())
            self.assertEqual(len(negatives), 1)
