"""Tests how the tool saves a negative or a chart: where it goes, who can open it, and what a failure leaves."""
import errno
import os
import resource
import signal
import struct
import subprocess
import tempfile
import unittest
from concurrent.futures import ThreadPoolExecutor
from contextlib import contextmanager
from itertools import count, product
from pathlib import Path

from harness import (
    CONVERT, DRAW, GOOD, GOOD_OUTCOME, MISSED_SIXTH, SMALL_CHART, STEEP, TENTHS, TOO_SPOILED,
    call, contents, empty_folder, folder_with, gave_up, row, run,
)

FAULTS = Path("dist/faults.so").resolve()

# Each command that saves, and the picture that it saves.
SAVES = [(CONVERT, GOOD_OUTCOME.negative), (DRAW, SMALL_CHART)]

ACCESS_LIST, DEFAULT_LIST = "system.posix_acl_access", "system.posix_acl_default"
COLLEAGUE, STUDIO = 4321, 8765
needs_root = unittest.skipUnless(os.geteuid() == 0, "only root can give a file away")


def list_for(user):
    """Returns an access list that lets the owner and this user read and write, and gives the group nothing."""
    entries = [(0x01, 6, -1), (0x02, 6, user), (0x04, 0, -1), (0x10, 6, -1), (0x20, 0, -1)]
    return struct.pack("<I", 2) + b"".join(struct.pack("<HHi", *entry) for entry in entries)


def set_list(path, name, entries):
    try:
        os.setxattr(path, name, entries)
    except OSError as error:
        if error.errno != errno.ENOTSUP:
            raise
        raise unittest.SkipTest("this disk has no access lists")


def access_to(path):
    found = path.stat()
    entries = os.getxattr(path, ACCESS_LIST) if ACCESS_LIST in os.listxattr(path) else None
    return found.st_uid, found.st_gid, oct(found.st_mode), entries


@contextmanager
def nested_folders(depth):
    """Makes folders with long names inside each other, and gives a descriptor of the innermost."""
    with tempfile.TemporaryDirectory() as name:
        folder = os.open(name, os.O_RDONLY)
        for _ in range(depth):
            os.mkdir("f" * 255, dir_fd=folder)
            outer, folder = folder, os.open("f" * 255, os.O_RDONLY, dir_fd=folder)
            os.close(outer)
        yield folder
        os.close(folder)


def with_room_for(size, on_overflow=signal.SIG_IGN):
    """Returns a setup after which a write past `size` fails. With SIG_DFL, it would kill a tool that let it."""

    def limit():
        signal.signal(signal.SIGXFSZ, on_overflow)
        resource.setrlimit(resource.RLIMIT_CORE, (0, 0))
        resource.setrlimit(resource.RLIMIT_FSIZE, (size, size))

    return limit


def failing(name, error, first=1, last=2**30):
    """Returns an environment in which these calls of a C function fail, as faults.c describes."""
    return {"LD_PRELOAD": FAULTS, "FAULT": f"{name} {first} {last} {error}"}


@contextmanager
def dead_end(kind, stream):
    """Gives the options with which a stream of the tool's can't be written, and the error that it gets."""
    if kind == "full disk":
        with open("/dev/full", "w") as full:
            yield {stream: full}, errno.ENOSPC
    elif kind == "closed pipe":
        reader, writer = os.pipe()
        os.close(reader)
        yield {stream: writer}, errno.EPIPE
        os.close(writer)
    elif kind == "nearly full file":
        with tempfile.TemporaryFile(buffering=0) as log:
            log.write(bytes(4096 - 30))
            yield {stream: log, "preexec_fn": with_room_for(4096, signal.SIG_DFL)}, errno.EFBIG
    else:
        yield {"preexec_fn": lambda: os.close(1 if stream == "stdout" else 2)}, errno.EBADF


DEAD_ENDS = ["full disk", "closed pipe", "nearly full file", "closed"]


def calls_of(name, *args, **changes):
    """Returns how often a command calls a C function, by killing the tool at each call in turn."""
    for calls in count():
        with folder_with(**changes) as folder:
            if call(folder, *args, env=failing(name, -1, calls + 1)).code != -signal.SIGKILL:
                return calls


class WhereItGoes(unittest.TestCase):
    def test_a_piped_negative_holds_just_the_picture(self):
        with folder_with() as folder:
            self.assertEqual(call(folder, *CONVERT, "/dev/stdout"), (0, GOOD_OUTCOME.negative, GOOD_OUTCOME.printed))

    def test_the_report_stays_out_of_the_negative_wherever_that_goes(self):
        for out, is_piped, (scan, code) in product(
            ["/dev/stdout", "/dev/fd/1", "caught", "negative.pgm"], [True, False], [(GOOD.scan, 0), ([40] * 6, 1)]
        ):
            _, report, negative = run(scan=scan)
            with self.subTest(out=out, is_piped=is_piped, code=code), folder_with(scan=scan) as folder:
                with open(folder / "caught", "wb") as caught:
                    done = call(folder, *CONVERT, out, stdout=subprocess.PIPE if is_piped else caught)
                stdout = done.stdout if is_piped else (folder / "caught").read_bytes()

                is_shared = out.startswith("/dev/") or (out == "caught" and not is_piped)
                expected = (negative or b"", report) if is_shared else (report.encode(), "")
                self.assertEqual((done.code, stdout, done.stderr), (code, *expected))

    def test_several_tools_can_save_in_one_folder_at_once(self):
        with folder_with(photo=[0, 204, 255] * 100_000) as folder:
            outs = ["a.pgm", "b.pgm", "c.pgm"] * 3
            expected = contents(folder) | {out: row([204, 51, 0] * 100_000) for out in outs}
            with ThreadPoolExecutor(len(outs)) as pool:
                self.assertEqual(set(pool.map(lambda out: call(folder, *CONVERT, out).code, outs)), {0})
            self.assertTrue(contents(folder) == expected)

    def test_another_hard_link_keeps_the_old_picture(self):
        with folder_with(STEEP) as folder:
            os.link(folder / "photo.pgm", folder / "other.pgm")
            self.assertEqual(call(folder, *CONVERT, "photo.pgm").code, 0)
            self.assertEqual((folder / "photo.pgm").read_bytes(), row([255, 179, 0]))
            self.assertEqual((folder / "other.pgm").read_bytes(), row([0, 51, 255]))

    def test_the_longest_name_can_be_replaced(self):
        out = "n" * 251 + ".pgm"
        with folder_with() as folder:
            for command, picture in [SAVES[0], *SAVES]:
                self.assertEqual((call(folder, *command, out).code, (folder / out).read_bytes()), (0, picture))

    def assert_is_saved_where_it_leads(self, start, out):
        """Saves a new file and then replaces it, from a folder that's given by its descriptor."""
        with folder_with() as folder:
            files = [folder / name for name in CONVERT]
            for command, picture in [(files, GOOD_OUTCOME.negative), (DRAW, SMALL_CHART)]:
                done = call(None, *command, out, preexec_fn=lambda: os.fchdir(start))
                self.assertEqual((done.code, done.stderr), (0, ""))
                with open(os.open(out, os.O_RDONLY, dir_fd=start), "rb") as saved:
                    self.assertEqual(saved.read(), picture)

    def test_any_name_that_the_system_takes_can_be_saved_and_replaced(self):
        with nested_folders(0) as start:
            names = ["n" * size for size in range(1, 256)] + ["藍" * 85, "-", " ", "%s\n"]
            for name in names:
                with self.subTest(name=name):
                    self.assert_is_saved_where_it_leads(start, name)
            self.assertEqual(sorted(os.listdir(start)), sorted(names))

    def test_so_can_the_longest_path_and_a_name_in_a_folder_that_is_deeper_still(self):
        with nested_folders(20) as deep:
            self.assert_is_saved_where_it_leads(deep, "n")
            self.assert_is_saved_where_it_leads(deep, "./" * 2047 + "m")

    def test_a_link_is_followed_even_to_a_file_that_is_not_there_yet(self):
        with nested_folders(0) as start:
            os.mkdir("a", dir_fd=start)
            os.symlink("a/second", "first", dir_fd=start)
            os.symlink("../a/" + "n" * 255, "a/second", dir_fd=start)
            self.assert_is_saved_where_it_leads(start, "first")
            self.assertEqual(os.readlink("first", dir_fd=start), "a/second")
            self.assertEqual(os.readlink("a/second", dir_fd=start), "../a/" + "n" * 255)


class WhoCanOpenIt(unittest.TestCase):
    def test_a_new_file_is_open_to_those_that_any_new_file_would_be(self):
        for mask, is_shared in product([0o002, 0o022, 0o077], [False, True]):
            with self.subTest(mask=mask, is_shared=is_shared), folder_with() as folder:
                if is_shared:
                    set_list(folder, DEFAULT_LIST, list_for(88))
                subprocess.run(["touch", "plain"], cwd=folder, umask=mask, check=True)
                self.assertEqual(call(folder, *CONVERT, "new.pgm", umask=mask).code, 0)
                self.assertEqual(access_to(folder / "new.pgm"), access_to(folder / "plain"))

    def assert_is_kept(self, prepare, out="photo.pgm"):
        """Replaces a prepared photograph by each command, and checks that its access is as it was."""
        for command, picture in SAVES:
            with folder_with() as folder:
                photo = folder / "photo.pgm"
                (folder / "link.pgm").symlink_to("photo.pgm")
                photo.chmod(0o660)
                prepare(photo)
                before = access_to(photo)
                done = call(folder, *command, out)
                self.assertEqual((done.code, access_to(photo), photo.read_bytes()), (0, before, picture))

    def test_a_replaced_file_keeps_its_permissions(self):
        self.assert_is_kept(lambda photo: photo.chmod(0o640))

    @needs_root
    def test_a_photograph_stays_in_the_studio(self):
        self.assert_is_kept(lambda photo: os.chown(photo, -1, STUDIO))

    def test_a_photograph_keeps_its_list(self):
        self.assert_is_kept(lambda photo: set_list(photo, ACCESS_LIST, list_for(COLLEAGUE)))

    @needs_root
    def test_root_does_not_take_a_photograph_from_its_owner(self):
        self.assert_is_kept(lambda photo: os.chown(photo, COLLEAGUE, -1))

    def test_any_file_in_any_folder_is_open_to_just_those_that_it_was(self):
        owners = product([-1, COLLEAGUE], [-1, STUDIO]) if os.geteuid() == 0 else [(-1, -1)]
        for (owner, group), mode, entries, is_shared, out in product(
            owners, [0o600, 0o606, 0o664, 0o7775], [None, list_for(77)], [False, True], ["photo.pgm", "link.pgm"]
        ):

            def prepare(photo):
                os.chown(photo, owner, group)
                if entries:
                    set_list(photo, ACCESS_LIST, entries)
                photo.chmod(mode)
                if is_shared:  # The folder gives its group and a list to each new file.
                    os.chown(photo.parent, -1, STUDIO + 1 if os.geteuid() == 0 else -1)
                    set_list(photo.parent, DEFAULT_LIST, list_for(88))
                    photo.parent.chmod(0o2770)

            with self.subTest(owner=owner, group=group, mode=mode, entries=entries, is_shared=is_shared, out=out):
                self.assert_is_kept(prepare, out)

    @needs_root
    def test_a_file_is_left_alone_if_any_part_cannot_be_kept(self):
        for (name, has_list, part, errors), (command, _) in product(
            [
                ("fchown", False, "owner and group", [errno.EPERM, errno.EDQUOT, 0]),
                ("fchmod", False, "mode", [errno.EPERM, errno.ENOTSUP, 0]),
                ("getxattr", True, "access list", [errno.EIO]),
                ("fgetxattr", True, "access list", [errno.EIO]),
                ("fsetxattr", True, "access list", [errno.ENOSPC, errno.ENOTSUP, 0]),
                ("fremovexattr", False, "access list", [errno.EPERM, 0]),
            ],
            SAVES,
        ):
            for error in errors:
                with self.subTest(name=name, error=error), folder_with() as folder:
                    photo = folder / "photo.pgm"
                    os.chown(photo, COLLEAGUE, STUDIO)
                    photo.chmod(0o666)
                    if has_list:
                        set_list(photo, ACCESS_LIST, list_for(77))
                    set_list(folder, DEFAULT_LIST, list_for(88))

                    before = access_to(photo), contents(folder)
                    done = call(folder, *command, "photo.pgm", env=failing(name, error))
                    why = f"can't keep its {part}: {os.strerror(error or errno.EPERM)}"
                    self.assertEqual(done, gave_up("photo.pgm", why))
                    self.assertEqual((access_to(photo), contents(folder)), before)

    def test_a_memory_card_needs_no_permissions(self):
        for out, (command, picture) in product(["photo.pgm", "new.pgm"], SAVES):
            with self.subTest(out=out), folder_with() as folder:
                expected = contents(folder) | {out: picture}
                done = call(folder, *command, out, env={"LD_PRELOAD": FAULTS, "FAULT_CARD": "1"})
                self.assertEqual((done.code, contents(folder)), (0, expected))


class WhenItFails(unittest.TestCase):
    def assert_gives_up(self, folder, args, subject, why, **options):
        """Checks that the tool says why it failed, and leaves the folder as it was."""
        before = contents(folder)
        self.assertEqual(call(folder, *args, **options), gave_up(subject, why))
        self.assertTrue(contents(folder) == before)

    def test_a_missing_folder_is_reported(self):
        with folder_with() as folder:
            self.assert_gives_up(folder, [*CONVERT, "no/such.pgm"], "no/such.pgm", "No such file or directory")

    def test_a_name_that_the_system_refuses_is_reported(self):
        refusals = {"n" * 256: errno.ENAMETOOLONG, "loop": errno.ELOOP, ".": errno.EISDIR, "": errno.ENOENT}
        for out, error in refusals.items():
            with self.subTest(out=out), folder_with() as folder:
                (folder / "loop").symlink_to("loop")
                self.assert_gives_up(folder, [*CONVERT, out], out, os.strerror(error))

    def test_a_full_disk_does_not_cost_the_photograph(self):
        with folder_with() as folder:
            full = with_room_for(5)
            self.assert_gives_up(folder, [*CONVERT, "photo.pgm"], "photo.pgm", "File too large", preexec_fn=full)

    def test_a_failed_save_to_a_new_name_leaves_nothing(self):
        with folder_with(photo=[51] * 100_000) as folder:
            full = with_room_for(4096)
            self.assert_gives_up(folder, [*CONVERT, "new.pgm"], "new.pgm", "File too large", preexec_fn=full)

    def test_a_file_is_kept_whole_or_replaced_whole(self):
        photo, negative = row([0, 204, 255] * 5000), row([204, 51, 0] * 5000)
        for out, room, on_overflow in product(
            ["scan.pgm", "patches.txt", "photo.pgm", "earlier.pgm", "link.pgm", "new.pgm", "link-to-new.pgm"],
            [0, 1, 4096, 8192, len(negative) - 1, len(negative)],
            [signal.SIG_IGN, signal.SIG_DFL],
        ):
            with self.subTest(out=out, room=room, on_overflow=on_overflow), folder_with(photo=photo) as folder:
                (folder / "earlier.pgm").write_bytes(row([1, 2, 3]))
                (folder / "link.pgm").symlink_to("earlier.pgm")
                (folder / "link-to-new.pgm").symlink_to("new.pgm")
                expected = contents(folder)
                fits = room == len(negative)
                if fits:
                    target = (folder / out).resolve()
                    names = [*expected, "new.pgm"]
                    expected |= {name: negative for name in names if (folder / name).resolve() == target}

                done = call(folder, *CONVERT, out, preexec_fn=with_room_for(room, on_overflow))
                self.assertEqual(done.code, 0 if fits else 2)
                self.assertTrue(contents(folder) == expected)

    def test_so_is_a_chart(self):
        for room, expected, picture in [
            (len(SMALL_CHART) - 1, gave_up("chart.pgm", "File too large"), b"old"),
            (len(SMALL_CHART), (0, b"", ""), SMALL_CHART),
        ]:
            with empty_folder() as folder:
                (folder / "chart.pgm").write_bytes(b"old")
                self.assertEqual(call(folder, *DRAW, "chart.pgm", preexec_fn=with_room_for(room)), expected)
                self.assertEqual(contents(folder), {"chart.pgm": picture})

    def test_a_tool_that_is_killed_leaves_only_its_draft(self):
        for out, name in product(["photo.pgm", "new.pgm"], ["fflush", "fsync", "renameat"]):
            with self.subTest(out=out, name=name), folder_with() as folder:
                before = contents(folder)
                self.assertEqual(call(folder, *CONVERT, out, env=failing(name, -1)).code, -signal.SIGKILL)
                (draft,) = folder.glob("negative-draft*")
                draft.unlink()
                self.assertEqual(contents(folder), before)

    def test_a_lost_report_costs_neither_the_photograph_nor_the_exit_code(self):
        with folder_with(STEEP) as folder, open("/dev/full", "w") as full:
            self.assert_gives_up(folder, [*CONVERT, "photo.pgm"], "the report", "No space left on device", stdout=full)

    def test_any_report_that_is_lost_fails_the_run(self):
        for scan, out, kind in product(
            [GOOD.scan, [40] * 6, TOO_SPOILED], ["photo.pgm", "new.pgm", "/dev/null"], DEAD_ENDS
        ):
            with self.subTest(scan=scan, out=out, kind=kind), dead_end(kind, "stdout") as (options, error):
                with folder_with(scan=scan, patches=TENTHS[: len(scan)]) as folder:
                    self.assert_gives_up(folder, [*CONVERT, out], "the report", os.strerror(error), **options)

    def test_a_draft_in_another_folder_is_removed_too(self):
        for out, kind in product(["prints/old.pgm", "prints/new.pgm", "link.pgm"], DEAD_ENDS):
            with self.subTest(out=out, kind=kind), folder_with() as folder:
                (folder / "prints").mkdir()
                (folder / "prints/old.pgm").write_bytes(b"old")
                (folder / "link.pgm").symlink_to("prints/old.pgm")
                with dead_end(kind, "stdout") as (options, error):
                    self.assertEqual(call(folder, *CONVERT, out, **options), gave_up("the report", os.strerror(error)))
                self.assertEqual(contents(folder / "prints"), {"old.pgm": b"old"})

    def test_a_picture_that_a_pipe_or_a_device_loses_fails_the_run(self):
        for kind, (command, _) in product(["full disk", "closed pipe"], SAVES):
            with self.subTest(kind=kind), folder_with() as folder, dead_end(kind, "stdout") as (options, error):
                self.assert_gives_up(folder, [*command, "/dev/stdout"], "/dev/stdout", os.strerror(error), **options)

    def test_a_file_behind_standard_output_is_put_back(self):
        args = [*CONVERT, "/dev/stdout"]
        for mode, old, kind in product(["wb", "ab", "r+b"], [b"old", b"older" * 500], [None, *DEAD_ENDS]):
            with self.subTest(mode=mode, size=len(old), kind=kind), folder_with(photo=[51] * 1000) as folder:
                (folder / "caught").write_bytes(old)
                with open(folder / "caught", mode) as caught:
                    before, start = contents(folder), caught.tell()
                    if kind:  # The picture is written, and then the report is lost.
                        with dead_end(kind, "stderr") as (options, _):
                            done = call(folder, *args, stdout=caught, **options)
                    else:
                        done = call(folder, *args, stdout=caught, preexec_fn=with_room_for(start + 500))
                    self.assertEqual((done.code, os.lseek(caught.fileno(), 0, os.SEEK_CUR)), (2, start))
                self.assertTrue(contents(folder) == before)

    def test_whichever_step_fails_the_output_is_as_it_was(self):
        steps = ["fflush", "fclose", "fsync", "renameat"]
        for (command, _), out, name in product(SAVES, ["photo.pgm", "new.pgm"], steps):
            first = 4 if name == "fclose" and command is CONVERT else 1  # The three inputs are closed first.
            last = calls_of(name, *command, out)
            self.assertGreaterEqual(last, first)
            for nth in range(first, last + 1):
                with self.subTest(out=out, name=name, nth=nth), folder_with() as folder:
                    before = contents(folder)
                    done = call(folder, *command, out, env=failing(name, errno.EIO, nth, nth))
                    self.assertEqual((done.code, contents(folder)), (2, before))
                    self.assertRegex(done.stderr, f"^negative: ({out}|the report): Input/output error\n$")

    def test_a_patch_that_is_too_large_to_measure_is_reported(self):
        # There's room for the scan, but not for its patch in 16 bits.
        env = {"LD_PRELOAD": FAULTS, "FAULT_LARGEST_BLOCK": "5000000"}
        with folder_with(scan=b"P5\n2000 2000\n255\n" + bytes(2000 * 2000), patches="0 0 2000 2000 0") as folder:
            self.assert_gives_up(folder, [*CONVERT, "new.pgm"], "scan.pgm", "too large for memory", env=env)

    def test_wherever_memory_runs_out_the_tool_says_so_and_writes_nothing(self):
        chart = {"scan": MISSED_SIXTH, "patches": "0 0 16 16 100\nchart 4 3 0 0 64 0 64 48 0 48"}
        for args, changes in [
            ([*CONVERT, "photo.pgm"], chart),
            (["--max-ink", 90, *CONVERT, "new.pgm"], {}),
            ([*CONVERT, "/dev/null"], {"photo": row([0, 1], 65535)}),
            ([*CONVERT, "new.pgm"], {"scan": [40] * 6}),
            ([*DRAW, "photo.pgm"], {}),
        ]:
            with folder_with(**changes) as folder:
                before = contents(folder)
                usual = call(folder, *args), contents(folder)

            calls = calls_of("malloc", *args, **changes)
            self.assertGreater(calls, 0)
            for first, stays_out in product(range(1, calls + 1), [False, True]):
                with self.subTest(args=args, first=first, stays_out=stays_out), folder_with(**changes) as folder:
                    done = call(folder, *args, env=failing("malloc", errno.ENOMEM, first, 2**30 if stays_out else first))
                    # The C library can do without a stream's buffer.
                    if (done, contents(folder)) != usual:
                        self.assertRegex(done.stderr, r"^negative: \S+: too large for memory\n$")
                        self.assertEqual((done.code, done.stdout, contents(folder)), (2, b"", before))
