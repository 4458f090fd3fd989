"""A simulated darkroom, for trying the tool with no sun and no scanner.

    darkroom.py samples FOLDER                  writes scan.pgm, patches.txt and photo.pgm
    darkroom.py scan CHART.pgm SCAN.pgm         prints a chart on an uneven coat, and scans it askew
    darkroom.py print NEGATIVE.pgm PRINT.ppm    prints an 8-bit negative on the same paper
"""
import math
import random
import sys
from pathlib import Path

BLUE, PAPER = (8, 38, 92), (244, 243, 234)
PATCHES, PATCH_WIDTH, PATCH_HEIGHT = 21, 30, 80
TILT = math.radians(7)


def lightness(ink):
    """Returns how light the paper prints under some ink. Both go from 0 to 1."""
    x = min(max((ink - 0.15) / 0.65, 0), 1) ** 1.4
    return x * x * (3 - 2 * x)


def gray_picture(width, height, shade):
    pixels = bytes(min(max(round(255 * shade(x, y)), 0), 255) for y in range(height) for x in range(width))
    return b"P5\n%d %d\n255\n" % (width, height) + pixels


def write_samples(folder):
    grain = random.Random(1)

    def strip(x, y):
        if abs(y - 20 - 8 * math.sin(x / 70)) < 6:
            return 0.95  # The brush missed the paper here,
        if abs(y - 62 + x / 40) < 3:
            return 0.08  # and left a ridge of sensitizer here.
        patch = x // PATCH_WIDTH
        cloud = 0.035 if patch == 5 else 0  # This patch comes out lighter than the next.
        return 0.15 + 0.8 * lightness(patch / (PATCHES - 1)) + cloud + grain.gauss(0, 0.01)

    def photo(x, y):
        """A moon over hills, with a ramp from black to white along the bottom."""
        if y >= 280:
            return x / 511
        for hill in range(4):
            if y > 245 - 35 * hill + 14 * math.sin(x / (70 - 12 * hill) + 2 * hill):
                return 0.05 + 0.15 * hill
        return 1 if math.hypot(x - 380, y - 60) < 26 else 0.6 + y / 450

    folder.mkdir(parents=True, exist_ok=True)
    (folder / "scan.pgm").write_bytes(gray_picture(PATCHES * PATCH_WIDTH, PATCH_HEIGHT, strip))
    (folder / "photo.pgm").write_bytes(gray_picture(512, 320, photo))
    lines = (f"{i * PATCH_WIDTH} 0 {PATCH_WIDTH} {PATCH_HEIGHT} {i * 5}\n" for i in range(PATCHES))
    (folder / "patches.txt").write_text("# x y width height ink%\n" + "".join(lines))


def read_negative(negative):
    _, size, white, pixels = negative.split(b"\n", 3)
    if white != b"255":
        sys.exit("darkroom.py only prints 8-bit negatives")
    return *map(int, size.split()), pixels


def scan_askew(chart):
    """Prints a chart on a coat that's 15% thicker at the right, and scans it turned by TILT."""
    width, height, pixels = read_negative(chart)
    cos, sin = math.cos(TILT), math.sin(TILT)
    grain = random.Random(1)

    def sheet(x, y):
        x, y = x + 0.5 - height * sin, y + 0.5
        across, down = x * cos + y * sin, y * cos - x * sin
        if not (0 <= across < width and 0 <= down < height):
            return 1  # This is the scanner's lid.
        ink = 1 - pixels[int(down) * width + int(across)] / 255
        coat = 1 + 0.15 * (across / width - 0.5)
        return 0.95 - 0.8 * coat * (1 - lightness(ink)) + grain.gauss(0, 0.01)

    return gray_picture(math.ceil(width * cos + height * sin), math.ceil(height * cos + width * sin), sheet)


def expose(negative):
    width, height, pixels = read_negative(negative)
    colors = [
        bytes(round(blue + (paper - blue) * lightness(1 - value / 255)) for blue, paper in zip(BLUE, PAPER))
        for value in range(256)
    ]
    return b"P6\n%d %d\n255\n" % (width, height) + b"".join(colors[value] for value in pixels)


if __name__ == "__main__":
    match sys.argv[1:]:
        case ["samples", folder]:
            write_samples(Path(folder))
        case ["scan", chart, out]:
            Path(out).write_bytes(scan_askew(Path(chart).read_bytes()))
        case ["print", negative, out]:
            Path(out).write_bytes(expose(Path(negative).read_bytes()))
        case _:
            sys.exit(__doc__)
