#define _GNU_SOURCE  // This is for O_PATH.
#include "save.h"
#include <fcntl.h>
#include <stdlib.h>
#include <string.h>
#include <sys/stat.h>
#include <unistd.h>
#include "access.h"
#include "give_up.h"

static void restore_standard_output(const OldOutput *old) {
  if (ftruncate(STDOUT_FILENO, old->size) != 0) perror("negative: can't restore standard output");
  lseek(STDOUT_FILENO, old->position, SEEK_SET);
  for (size_t done = 0; done < old->tail_size;) {
    ssize_t size = pwrite(STDOUT_FILENO, (char *)old->tail + done, old->tail_size - done, old->position + done);
    if (size <= 0) break;  // The picture can't have got past here either.
    done += size;
  }
}

_Noreturn void abandon_save(const Save *save, const char *subject, const char *why) {
  if (save->draft.exists) unlinkat(save->draft.folder, save->draft.name, 0);
  if (save->old_output.is_file) restore_standard_output(&save->old_output);
  give_up(subject, why);
}

static _Noreturn void fail_save(const Save *save, int error) { abandon_save(save, save->path, reason_for(error)); }

static OldOutput remember_standard_output(const char *path, off_t size) {
  OldOutput old = {.is_file = true, .position = lseek(STDOUT_FILENO, 0, SEEK_CUR), .size = size};
  if (old.position >= size || fcntl(STDOUT_FILENO, F_GETFL) & O_APPEND) return old;

  old.tail_size = size - old.position;
  old.tail = malloc(old.tail_size);
  if (!old.tail) give_up(path, reason_for(ENOMEM));

  FILE *file = open_file(path, "rb");
  bool is_read = fseeko(file, old.position, SEEK_SET) == 0 && fread(old.tail, old.tail_size, 1, file) == 1;
  if (!is_read) give_up(path, "can't be read, so it couldn't be put back after a failure");
  fclose(file);
  return old;
}

static void close_folder(int folder) {
  if (folder != AT_FDCWD) close(folder);
}

// Finds the folder and the name of the file that the output leads to, through any links. It goes a folder
// at a time, since a path that was built from the output's might be too long, though that one isn't.
static void find_target(Save *save) {
  enum { MOST_LINKS = 40 };  // Linux follows no more.
  Draft *draft = &save->draft;
  char rest[PATH_MAX];
  snprintf(rest, sizeof rest, "%s", save->path);
  for (int links = 0; links <= MOST_LINKS; links++) {
    char *slash = strrchr(rest, '/');
    strcpy(draft->target, slash ? slash + 1 : rest);
    if (slash) {
      *slash = '\0';
      int folder = openat(draft->folder, slash == rest ? "/" : rest, O_PATH | O_DIRECTORY);
      if (folder < 0) fail_save(save, errno);
      close_folder(draft->folder);
      draft->folder = folder;
    }

    ssize_t size = readlinkat(draft->folder, draft->target, rest, sizeof rest - 1);
    if (size < 0 && *draft->target && (errno == EINVAL || errno == ENOENT)) return;
    if (size < 0) fail_save(save, errno);
    rest[size] = '\0';
  }
  fail_save(save, ELOOP);
}

// mkstemp always makes a private file, but a new picture gets what the umask or its folder gives.
static int create_draft(Save *save, mode_t mode) {
  Draft *draft = &save->draft;
  for (unsigned attempt = 0;; attempt++) {
    snprintf(draft->name, sizeof draft->name, "negative-draft.%ld.%u", (long)getpid(), attempt);
    int descriptor = openat(draft->folder, draft->name, O_WRONLY | O_CREAT | O_EXCL, mode);
    draft->exists = descriptor >= 0;
    if (draft->exists) return descriptor;
    if (errno != EEXIST) fail_save(save, errno);
  }
}

static void write_draft(Save *save, bool is_replacing, Picture *picture) {
  find_target(save);
  if (is_replacing && faccessat(save->draft.folder, save->draft.target, W_OK, 0) != 0) fail_save(save, errno);

  int descriptor = create_draft(save, is_replacing ? 0600 : 0666);
  FILE *file = fdopen(descriptor, "wb");
  if (!file || !write_picture(file, picture)) fail_save(save, errno);

  const char *why = is_replacing ? keep_access(save->path, descriptor) : NULL;
  if (why) abandon_save(save, save->path, why);
  if (fsync(descriptor) != 0 || fclose(file) != 0) fail_save(save, errno);
}

bool is_standard_output(const char *path) {
  struct stat named, output;
  return stat(path, &named) == 0 && fstat(STDOUT_FILENO, &output) == 0 && named.st_dev == output.st_dev &&
    named.st_ino == output.st_ino;
}

// A network disk may not fail until a descriptor is closed, and this stream has to stay open.
bool has_arrived(FILE *stream) {
  return fflush(stream) == 0 && !ferror(stream) && close(dup(fileno(stream))) == 0;
}

Save begin_save(const char *path, Picture *picture) {
  Save save = {.path = path, .draft.folder = AT_FDCWD};
  struct stat old;
  bool exists = stat(path, &old) == 0;
  if (!exists && errno != ENOENT) fail_save(&save, errno);

  if (exists && is_standard_output(path)) {
    if (S_ISREG(old.st_mode)) save.old_output = remember_standard_output(path, old.st_size);
    if (!write_picture(stdout, picture) || !has_arrived(stdout)) fail_save(&save, errno);
  } else if (!exists || S_ISREG(old.st_mode)) {
    write_draft(&save, exists, picture);
  } else {
    FILE *file = open_file(path, "wb");
    if (!write_picture(file, picture) || fclose(file) != 0) fail_save(&save, errno);
  }
  return save;
}

void finish_save(const Save *save) {
  const Draft *draft = &save->draft;
  if (draft->exists && renameat(draft->folder, draft->name, draft->folder, draft->target) != 0) fail_save(save, errno);
  close_folder(draft->folder);
  free(save->old_output.tail);
}
