// A small artist's tool. It keeps the files, and leaves the tones to the library.
//
//     negative [--max-ink PERCENT] SCAN.pgm PATCHES.txt PHOTO.pgm NEGATIVE.pgm
//     negative --chart COLUMNS ROWS SIDE CHART.pgm
//
// It exits with 0 if it wrote the negative or the chart, 1 if the strip has too few tones or too many
// spoiled patches, and 2 for bad input, a failed write or a lack of memory. Unless it exits with 0, the
// output is as it was.
#define _GNU_SOURCE  // This is for O_PATH.
#include <ctype.h>
#include <errno.h>
#include <fcntl.h>
#include <limits.h>
#include <signal.h>
#include <stdio.h>
#include <stdlib.h>
#include <string.h>
#include <sys/stat.h>
#include <sys/xattr.h>
#include <unistd.h>
#include "sunprint.h"

static _Noreturn void give_up(const char *subject, const char *why) {
  fprintf(stderr, "negative: %s: %s\n", subject, why);
  _exit(2);  // `exit` would flush what's left of a picture.
}

static const char *reason_for(int error) { return error == ENOMEM ? "too large for memory" : strerror(error); }

// Each call of the library that allocates goes in this, since it would otherwise abort if memory ran out.
#define WITHIN_MEMORY(path, ...) \
  do { \
    if (sunprint_TRY(NULL, __VA_ARGS__) != sunprint_RETURNED) give_up(path, reason_for(ENOMEM)); \
  } while (0)

static FILE *open_file(const char *path, const char *mode) {
  FILE *file = fopen(path, mode);
  if (!file) give_up(path, reason_for(errno));
  return file;
}

// Returns the next character of a header, in which a comment counts as the end of its line.
static int header_char(FILE *file) {
  int c = getc(file);
  if (c == '#') while ((c = getc(file)) != '\n' && c != '\r' && c != EOF) {}
  return c;
}

// Reads a whole number, with the white space before it and one character of white space after it.
static bool read_number(FILE *file, uint32_t *number) {
  int c;
  while (isspace(c = header_char(file))) {}

  uint64_t value = 0;
  for (; isdigit(c) && value <= UINT32_MAX; c = header_char(file)) value = value * 10 + (c - '0');
  *number = (uint32_t)value;
  return isspace(c) && value <= UINT32_MAX;
}

// ---- Pictures, as binary PGM files ----

typedef struct {
  uint32_t width, height, white;
  size_t size;
  void *pixels;  // These are uint8_t if white is 255, and uint16_t if it's 65535.
} Picture;

static size_t pixel_bytes(const Picture *picture) { return picture->white == 255 ? 1 : 2; }

// Turns 16-bit pixels from the file's byte order to this machine's, or back.
static void swap_byte_order(Picture *picture) {
  if (picture->white == 255) return;
  const uint8_t *bytes = picture->pixels;
  uint16_t *pixels = picture->pixels;
  for (size_t i = 0; i < picture->size; i++) pixels[i] = bytes[2 * i] << 8 | bytes[2 * i + 1];
}

// Bytes that are left over mean that the header doesn't describe the pixels. White space is harmless,
// unless the first pixel looks like more of the header, which would have shifted them all.
static bool ends_cleanly(FILE *file, uint8_t first_byte) {
  int c = getc(file);
  bool may_be_shifted = isspace(first_byte) || first_byte == '#';
  while (!may_be_shifted && isspace(c)) c = getc(file);
  return c == EOF;
}

static Picture read_picture(const char *path) {
  FILE *file = open_file(path, "rb");
  Picture picture;
  bool has_header = getc(file) == 'P' && getc(file) == '5' && read_number(file, &picture.width) &&
    read_number(file, &picture.height) && read_number(file, &picture.white);
  if (!has_header || picture.width == 0 || picture.height == 0) give_up(path, "not a binary PGM");
  if (picture.white != 255 && picture.white != 65535) give_up(path, "not 8 or 16 bits deep");

  picture.size = (size_t)picture.width * picture.height;
  picture.pixels = calloc(picture.size, pixel_bytes(&picture));
  if (!picture.pixels) give_up(path, reason_for(ENOMEM));
  if (fread(picture.pixels, pixel_bytes(&picture), picture.size, file) != picture.size) {
    give_up(path, "ends before its last pixel");
  }
  if (!ends_cleanly(file, *(uint8_t *)picture.pixels)) give_up(path, "has more bytes than its header says");

  fclose(file);
  swap_byte_order(&picture);
  return picture;
}

// Returns whether it was all written. This leaves the pixels in the file's byte order.
static bool write_picture(FILE *file, Picture *picture) {
  swap_byte_order(picture);
  fprintf(file, "P5\n%u %u\n%u\n", picture->width, picture->height, picture->white);
  fwrite(picture->pixels, pixel_bytes(picture), picture->size, file);
  return fflush(file) == 0 && !ferror(file);
}

// ---- Who can open a file ----

typedef struct {
  struct stat status;
  const char *list_name;
  size_t list_size;  // This is 0 if the file has no access list.
  char list[XATTR_SIZE_MAX];
} Access;

static const char *cannot_keep(const char *part, int error) {
  static char why[200];
  snprintf(why, sizeof why, "can't keep its %s: %s", part, reason_for(error));
  return why;
}

// Reads the file at `path`, or the open one if that's NULL.
static ssize_t read_list(const char *path, int descriptor, const char *name, Access *access) {
  access->list_name = name;
  return path ? getxattr(path, name, access->list, sizeof access->list)
              : fgetxattr(descriptor, name, access->list, sizeof access->list);
}

// Reads the file at `path`, or the open one if that's NULL. It returns NULL, or why it couldn't.
static const char *read_access(const char *path, int descriptor, Access *access) {
  if ((path ? stat(path, &access->status) : fstat(descriptor, &access->status)) != 0) return reason_for(errno);

  // A disk has one of these kinds of list, or neither.
  ssize_t size = read_list(path, descriptor, "system.posix_acl_access", access);
  if (size < 0 && errno == ENOTSUP) size = read_list(path, descriptor, "system.nfs4_acl", access);
  if (size < 0 && errno != ENODATA && errno != ENOTSUP) return cannot_keep("access list", errno);
  access->list_size = size < 0 ? 0 : size;
  return NULL;
}

static bool have_same_list(const Access *a, const Access *b) {
  return a->list_size == b->list_size && memcmp(a->list, b->list, a->list_size) == 0;
}

// Returns what to blame if a call turns out to have had no effect.
static int error_from(int result) { return result == 0 ? EPERM : errno; }

// Gives a private draft the owner, group, access list and mode of the file at `path`. It returns NULL, or
// why it couldn't.
//
// Each step is judged by what the draft then has, since a memory card refuses calls that it doesn't need,
// and some disks ignore them. The order lets nobody else in on the way, and the mode is last because the
// other steps change it.
static const char *keep_access(const char *path, int draft) {
  static Access old, now;  // Each takes 64 KB.
  const char *why = read_access(path, -1, &old);
  if (why) return why;

  int error = error_from(fchown(draft, old.status.st_uid, old.status.st_gid));
  if ((why = read_access(NULL, draft, &now))) return why;
  if (now.status.st_uid != old.status.st_uid || now.status.st_gid != old.status.st_gid) {
    return cannot_keep("owner and group", error);
  }

  // The draft may have got a list from its folder.
  error = error_from(old.list_size > 0 ? fsetxattr(draft, old.list_name, old.list, old.list_size, 0)
                                       : fremovexattr(draft, old.list_name));
  if ((why = read_access(NULL, draft, &now))) return why;
  if (!have_same_list(&now, &old)) return cannot_keep("access list", error);

  if (now.status.st_mode == old.status.st_mode) return NULL;
  error = error_from(fchmod(draft, old.status.st_mode & 07777));
  if ((why = read_access(NULL, draft, &now))) return why;
  return now.status.st_mode == old.status.st_mode && have_same_list(&now, &old) ? NULL : cannot_keep("mode", error);
}

// ---- Saving. Until a save is finished, it can be undone ----

// The old file may be the artist's only photograph, so it stays until a whole draft can take its place.
typedef struct {
  bool exists;
  int folder;  // This is open, or is AT_FDCWD. Both names are in it.
  char name[64], target[PATH_MAX];
} Draft;

// Standard output is already open, so a file behind it can't be replaced, and has to be mended instead.
typedef struct {
  bool is_file;
  off_t position, size;
  size_t tail_size;
  void *tail;  // These are the bytes that the picture may overwrite.
} OldOutput;

typedef struct {
  const char *path;  // This is the output as the artist named it.
  Draft draft;
  OldOutput old_output;
} Save;

static void restore_standard_output(const OldOutput *old) {
  if (ftruncate(STDOUT_FILENO, old->size) != 0) perror("negative: can't restore standard output");
  lseek(STDOUT_FILENO, old->position, SEEK_SET);
  for (size_t done = 0; done < old->tail_size;) {
    ssize_t size = pwrite(STDOUT_FILENO, (char *)old->tail + done, old->tail_size - done, old->position + done);
    if (size <= 0) break;  // The picture can't have got past here either.
    done += size;
  }
}

// Puts the output back as it was, and then gives up.
static _Noreturn void abandon_save(const Save *save, const char *subject, const char *why) {
  if (save->draft.exists) unlinkat(save->draft.folder, save->draft.name, 0);
  if (save->old_output.is_file) restore_standard_output(&save->old_output);
  give_up(subject, why);
}

static _Noreturn void fail_save(const Save *save, int error) { abandon_save(save, save->path, reason_for(error)); }

static OldOutput remember_standard_output(const char *path, off_t size) {
  OldOutput old = {.is_file = true, .position = lseek(STDOUT_FILENO, 0, SEEK_CUR), .size = size};
  if (old.position >= size || fcntl(STDOUT_FILENO, F_GETFL) & O_APPEND) return old;

  old.tail_size = size - old.position;
  old.tail = malloc(old.tail_size);
  if (!old.tail) give_up(path, reason_for(ENOMEM));

  FILE *file = open_file(path, "rb");
  bool is_read = fseeko(file, old.position, SEEK_SET) == 0 && fread(old.tail, old.tail_size, 1, file) == 1;
  if (!is_read) give_up(path, "can't be read, so it couldn't be put back after a failure");
  fclose(file);
  return old;
}

static void close_folder(int folder) {
  if (folder != AT_FDCWD) close(folder);
}

// Finds the folder and the name of the file that the output leads to, through any links. It goes a folder
// at a time, since a path that was built from the output's might be too long, though that one isn't.
static void find_target(Save *save) {
  enum { MOST_LINKS = 40 };  // Linux follows no more.
  Draft *draft = &save->draft;
  char rest[PATH_MAX];
  snprintf(rest, sizeof rest, "%s", save->path);
  for (int links = 0; links <= MOST_LINKS; links++) {
    char *slash = strrchr(rest, '/');
    strcpy(draft->target, slash ? slash + 1 : rest);
    if (slash) {
      *slash = '\0';
      int folder = openat(draft->folder, slash == rest ? "/" : rest, O_PATH | O_DIRECTORY);
      if (folder < 0) fail_save(save, errno);
      close_folder(draft->folder);
      draft->folder = folder;
    }

    ssize_t size = readlinkat(draft->folder, draft->target, rest, sizeof rest - 1);
    if (size < 0 && *draft->target && (errno == EINVAL || errno == ENOENT)) return;
    if (size < 0) fail_save(save, errno);
    rest[size] = '\0';
  }
  fail_save(save, ELOOP);
}

// mkstemp always makes a private file, but a new picture gets what the umask or its folder gives.
static int create_draft(Save *save, mode_t mode) {
  Draft *draft = &save->draft;
  for (unsigned attempt = 0;; attempt++) {
    snprintf(draft->name, sizeof draft->name, "negative-draft.%ld.%u", (long)getpid(), attempt);
    int descriptor = openat(draft->folder, draft->name, O_WRONLY | O_CREAT | O_EXCL, mode);
    draft->exists = descriptor >= 0;
    if (draft->exists) return descriptor;
    if (errno != EEXIST) fail_save(save, errno);
  }
}

static void write_draft(Save *save, bool is_replacing, Picture *picture) {
  find_target(save);
  if (is_replacing && faccessat(save->draft.folder, save->draft.target, W_OK, 0) != 0) fail_save(save, errno);

  int descriptor = create_draft(save, is_replacing ? 0600 : 0666);
  FILE *file = fdopen(descriptor, "wb");
  if (!file || !write_picture(file, picture)) fail_save(save, errno);

  const char *why = is_replacing ? keep_access(save->path, descriptor) : NULL;
  if (why) abandon_save(save, save->path, why);
  if (fsync(descriptor) != 0 || fclose(file) != 0) fail_save(save, errno);
}

static bool is_standard_output(const char *path) {
  struct stat named, output;
  return stat(path, &named) == 0 && fstat(STDOUT_FILENO, &output) == 0 && named.st_dev == output.st_dev &&
    named.st_ino == output.st_ino;
}

// A network disk may not fail until a descriptor is closed, and this stream has to stay open.
static bool has_arrived(FILE *stream) {
  return fflush(stream) == 0 && !ferror(stream) && close(dup(fileno(stream))) == 0;
}

// Writes the picture, or gives up. The caller then has to finish the save or abandon it.
static Save begin_save(const char *path, Picture *picture) {
  Save save = {.path = path, .draft.folder = AT_FDCWD};
  struct stat old;
  bool exists = stat(path, &old) == 0;
  if (!exists && errno != ENOENT) fail_save(&save, errno);

  if (exists && is_standard_output(path)) {
    if (S_ISREG(old.st_mode)) save.old_output = remember_standard_output(path, old.st_size);
    if (!write_picture(stdout, picture) || !has_arrived(stdout)) fail_save(&save, errno);
  } else if (!exists || S_ISREG(old.st_mode)) {
    write_draft(&save, exists, picture);
  } else {
    FILE *file = open_file(path, "wb");
    if (!write_picture(file, picture) || fclose(file) != 0) fail_save(&save, errno);
  }
  return save;
}

// This can't be undone, so it has to be the last thing that may fail.
static void finish_save(const Save *save) {
  const Draft *draft = &save->draft;
  if (draft->exists && renameat(draft->folder, draft->name, draft->folder, draft->target) != 0) fail_save(save, errno);
  close_folder(draft->folder);
  free(save->old_output.tail);
}

// ---- The patch file. A line is a patch's x, y, width, height and ink in percent, or a chart ----

static const char *const chart_refusals[] = {
  [sunprint_ChartRefusal_bad_grid] = "a chart has 1 to 32 columns, 1 to 32 rows, and 9 to 512 cells",
  [sunprint_ChartRefusal_bad_side] = "a cell's side is a whole number of pixels, from 1 to 1000",
  [sunprint_ChartRefusal_bad_corners] = "the corners' outline crosses itself, is dented, or has three on a line",
  [sunprint_ChartRefusal_small_cell] = "a cell is too small for a patch of one pixel",
};

// Reads a number that's a whole word, and moves past it and the white space around it.
static bool parse_number(const char **text, double *number) {
  char *end;
  *number = strtod(*text, &end);
  if (end == *text || !(*end == '\0' || isspace((unsigned char)*end))) return false;
  while (isspace((unsigned char)*end)) end++;
  *text = end;
  return true;
}

static bool parse_whole(const char **text, uint32_t *whole) {
  double number;
  if (!parse_number(text, &number) || !(number >= 0 && number <= UINT32_MAX)) return false;
  *whole = number;
  return *whole == number;
}

// Reads a percentage that ends the text, and rounds it to an ink out of 65535.
static bool parse_ink(const char *text, uint16_t *ink) {
  double percent;
  if (!parse_number(&text, &percent) || *text != '\0' || !(percent >= 0 && percent <= 100)) return false;
  *ink = percent * 655.35 + 0.5;
  return true;
}

static bool parse_patch(const char *line, sunprint_Patch *patch) {
  uint32_t box[4];
  for (int i = 0; i < 4; i++) {
    if (!parse_whole(&line, &box[i])) return false;
  }

  *patch = (sunprint_Patch){.x = box[0], .y = box[1], .width = box[2], .height = box[3]};
  return parse_ink(line, &patch->ink);
}

// Returns what follows the word `chart`, or NULL if the line doesn't begin with it.
static const char *after_chart(const char *line) {
  while (isspace((unsigned char)*line)) line++;
  return strncmp(line, "chart", strlen("chart")) == 0 ? line + strlen("chart") : NULL;
}

static bool parse_chart(const char *text, sunprint_Chart *chart, sunprint_CornerArray4 *corners) {
  if (!isspace((unsigned char)*text)) return false;
  if (!parse_whole(&text, &chart->columns) || !parse_whole(&text, &chart->rows)) return false;
  for (int i = 0; i < 4; i++) {
    if (!parse_whole(&text, &corners->data[i].x) || !parse_whole(&text, &corners->data[i].y)) return false;
  }
  return *text == '\0';
}

// This is like getline, but a line ends at LF, CR LF or CR, and its end is left out.
static ssize_t read_line(char **line, size_t *capacity, FILE *file, const char *path) {
  int c = getc(file);
  if (c == EOF) return -1;

  size_t size = 0;
  for (;; c = getc(file)) {
    if (size == *capacity) {
      *capacity = 2 * size + 80;
      *line = realloc(*line, *capacity);
      if (!*line) give_up(path, reason_for(ENOMEM));
    }
    if (c == '\n' || c == '\r' || c == EOF) break;
    (*line)[size++] = c;
  }

  if (c == '\r' && (c = getc(file)) != '\n') ungetc(c, file);
  (*line)[size] = '\0';
  return size;
}

static _Noreturn void give_up_at(const char *path, size_t line_number, const char *verb, const char *rest) {
  char why[200];
  snprintf(why, sizeof why, "line %zu %s %s", line_number, verb, rest);
  give_up(path, why);
}

static void append(sunprint_PatchSlice *patches, const sunprint_Patch *more, size_t count, const char *path) {
  sunprint_Patch *all = realloc((void *)patches->data, (patches->size + count) * sizeof *all);
  if (!all) give_up(path, reason_for(ENOMEM));
  memcpy(all + patches->size, more, count * sizeof *all);
  *patches = (sunprint_PatchSlice){all, patches->size + count};
}

static sunprint_PatchSlice read_patches(const char *path) {
  FILE *file = open_file(path, "r");
  sunprint_PatchSlice patches = {NULL, 0};
  size_t capacity = 0;
  char *line = NULL;
  ssize_t size;
  for (size_t number = 1; (size = read_line(&line, &capacity, file, path)) >= 0; number++) {
    char *comment = memchr(line, '#', size);
    if (comment) size = comment - line;
    line[size] = '\0';
    if (strspn(line, " \t") == (size_t)size) continue;

    bool has_nul = memchr(line, '\0', size);
    const char *chart_text = after_chart(line);
    if (chart_text) {
      sunprint_Chart chart;
      sunprint_CornerArray4 corners;
      if (has_nul || !parse_chart(chart_text, &chart, &corners)) {
        give_up_at(path, number, "isn't", "chart, columns, rows, and x and y for four corners, in whole numbers");
      }

      sunprint_PatchListOrChartRefusal found;
      WITHIN_MEMORY(path, found = sunprint_Chart_patches(&chart, &corners));
      if (found.kind != sunprint_PatchListOrChartRefusal_ok) {
        give_up_at(path, number, "is refused:", chart_refusals[found.failed]);
      }
      append(&patches, found.ok.data, found.ok.size, path);
      sunprint_drop_PatchList(&found.ok);
    } else {
      sunprint_Patch patch;
      if (has_nul || !parse_patch(line, &patch)) {
        give_up_at(path, number, "isn't", "x, y, width, height and ink from 0 to 100");
      }
      append(&patches, &patch, 1, path);
    }
  }

  if (ferror(file)) give_up(path, reason_for(errno));
  free(line);
  fclose(file);
  return patches;
}

// ---- Drawing a chart ----

static bool parse_argument(const char *text, uint32_t *whole) { return parse_whole(&text, whole) && *text == '\0'; }

static void save_chart(const char *columns, const char *rows, const char *cell_side, const char *path) {
  sunprint_Chart chart;
  uint32_t side;
  if (!parse_argument(columns, &chart.columns) || !parse_argument(rows, &chart.rows)) {
    give_up("--chart", chart_refusals[sunprint_ChartRefusal_bad_grid]);
  }
  if (!parse_argument(cell_side, &side)) give_up("--chart", chart_refusals[sunprint_ChartRefusal_bad_side]);

  sunprint_ChartPictureOrChartRefusal drawn;
  WITHIN_MEMORY(path, drawn = sunprint_Chart_draw(&chart, side));
  if (drawn.kind != sunprint_ChartPictureOrChartRefusal_ok) give_up("--chart", chart_refusals[drawn.failed]);

  sunprint_U8List pixels = drawn.ok.pixels;
  Save save = begin_save(path, &(Picture){drawn.ok.width, drawn.ok.height, 255, pixels.size, pixels.data});
  finish_save(&save);
  sunprint_drop_ChartPicture(&drawn.ok);
}

// ---- The call ----

static sunprint_CalibrationOrRefusal convert(
  const Picture *strip, sunprint_PatchSlice patches, uint16_t max_ink, Picture *photo, const char *scan_path) {
  sunprint_Scan scan = {.width = strip->width, .height = strip->height, .stride = strip->width};
  scan.pixels = strip->white == 255
    ? (sunprint_Pixels){.kind = sunprint_Pixels_gray8, .gray8 = {strip->pixels, strip->size}}
    : (sunprint_Pixels){.kind = sunprint_Pixels_gray16, .gray16 = {strip->pixels, strip->size}};

  sunprint_MutableBytes narrow = {photo->pixels, photo->size};
  sunprint_MutableU16Slice wide = {photo->pixels, photo->size};
  sunprint_CalibrationOrRefusal result;
  WITHIN_MEMORY(scan_path, result = photo->white == 255
    ? sunprint_make_negative8_up_to(&scan, patches, max_ink, narrow)
    : sunprint_make_negative16_up_to(&scan, patches, max_ink, wide));
  return result;
}

static double percent_of(uint16_t ink) { return ink / 655.35; }

static void print_list(FILE *report, const char *title, sunprint_IntList list, sunprint_PatchSlice patches) {
  fprintf(report, "%s:%s", title, list.size == 0 ? " none" : "");
  for (size_t i = 0; i < list.size; i++) {
    size_t index = list.data[i];
    fprintf(report, "%s %zu (%.0f%%)", i == 0 ? "" : ",", index + 1, percent_of(patches.data[index].ink));
  }
  fprintf(report, "\n");
}

static void print_lists(FILE *report, sunprint_Findings found, sunprint_PatchSlice patches) {
  print_list(report, "Flat patches", found.flat_patches, patches);
  if (found.spoiled_patches.size > 0) print_list(report, "Spoiled patches", found.spoiled_patches, patches);
}

int main(int argc, char **argv) {
  // These would kill the tool at a failed write, before it could say why or undo its save.
  signal(SIGPIPE, SIG_IGN);
  signal(SIGXFSZ, SIG_IGN);

  if (argc > 1 && strcmp(argv[1], "--chart") == 0) {
    if (argc != 6) give_up("usage", "negative --chart COLUMNS ROWS SIDE CHART.pgm");
    save_chart(argv[2], argv[3], argv[4], argv[5]);
    return 0;
  }

  uint16_t max_ink = sunprint_full_ink;
  if (argc > 1 && strcmp(argv[1], "--max-ink") == 0) {
    if (argc == 2 || !parse_ink(argv[2], &max_ink)) give_up("--max-ink", "needs a number from 0 to 100, with no % sign");
    argc -= 2;
    argv += 2;
  }

  if (argc != 5) {
    give_up("usage", "negative [--max-ink PERCENT] SCAN.pgm PATCHES.txt PHOTO.pgm NEGATIVE.pgm, "
      "or --chart COLUMNS ROWS SIDE CHART.pgm");
  }
  Picture strip = read_picture(argv[1]);
  sunprint_PatchSlice patches = read_patches(argv[2]);
  Picture photo = read_picture(argv[3]);
  FILE *report = is_standard_output(argv[4]) ? stderr : stdout;

  sunprint_CalibrationOrRefusal result = convert(&strip, patches, max_ink, &photo, argv[1]);
  bool is_made = result.kind == sunprint_CalibrationOrRefusal_ok;
  if (is_made) {
    Save save = begin_save(argv[4], &photo);
    fprintf(report, "Distinguishable tones: %lld\n", (long long)result.ok.findings.tones);
    fprintf(report, "Usable ink: %.0f%% to %.0f%%\n", percent_of(result.ok.darkest.ink),
      percent_of(result.ok.lightest.ink));
    print_lists(report, result.ok.findings, patches);
    if (!has_arrived(report)) abandon_save(&save, "the report", reason_for(errno));
    finish_save(&save);
    sunprint_drop_Calibration(&result.ok);
  } else if (result.failed.kind == sunprint_Refusal_too_few_tones) {
    sunprint_Findings found = result.failed.too_few_tones;
    fprintf(report, "Distinguishable tones: %lld. A negative needs %d, so none was made.\n", (long long)found.tones,
      sunprint_min_tones);
    print_lists(report, found, patches);
    sunprint_drop_Refusal(&result.failed);
  } else if (result.failed.kind == sunprint_Refusal_too_many_spoiled) {
    sunprint_Findings found = result.failed.too_many_spoiled;
    fprintf(report, "Distinguishable tones: %lld. No negative was made, since too many patches are spoiled.\n",
      (long long)found.tones);
    print_lists(report, found, patches);
    sunprint_drop_Refusal(&result.failed);
  } else if (result.failed.kind == sunprint_Refusal_bad_patch) {
    char why[100];
    snprintf(why, sizeof why, "patch %zu is empty, or isn't inside the scan", (size_t)result.failed.bad_patch + 1);
    give_up(argv[2], why);
  } else if (result.failed.kind == sunprint_Refusal_narrow_ink_range) {
    give_up(argv[2], "its usable inks are nearly the same. Are they in percent?");
  } else if (result.failed.kind == sunprint_Refusal_low_ink_limit) {
    give_up("--max-ink", "has to be at least 4 levels of 255 (1.6%) above the start of the usable ink");
  } else {
    give_up(argv[1], "its size doesn't match its pixels");
  }

  if (!is_made && !has_arrived(report)) give_up("the report", reason_for(errno));

  free(strip.pixels);
  free((void *)patches.data);
  free(photo.pixels);
  return is_made ? 0 : 1;
}
