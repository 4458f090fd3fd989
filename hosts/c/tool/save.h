// Saves a picture in two steps, so that the output can be put back if anything fails between them.
#pragma once
#include <limits.h>
#include <sys/types.h>
#include "picture.h"

// The old file may be the artist's only photograph, so it stays until a whole draft can take its place.
typedef struct {
  bool exists;
  int folder;  // This is open, or is AT_FDCWD. Both names are in it.
  char name[64], target[PATH_MAX];
} Draft;

// Standard output is already open, so a file behind it can't be replaced, and has to be mended instead.
typedef struct {
  bool is_file;
  off_t position, size;
  size_t tail_size;
  void *tail;  // These are the bytes that the picture may overwrite.
} OldOutput;

typedef struct {
  const char *path;  // This is the output as the artist named it.
  Draft draft;
  OldOutput old_output;
} Save;

// Writes the picture, or gives up. The caller then has to finish the save or abandon it.
Save begin_save(const char *path, Picture *picture);

// Puts the picture in place, or gives up. That can't be undone, so it has to be the last thing that may fail.
void finish_save(const Save *save);

// Puts the output back as it was, and then gives up.
_Noreturn void abandon_save(const Save *save, const char *subject, const char *why);

bool is_standard_output(const char *path);

// Returns whether all that was written to a stream got through. If not, errno says why.
bool has_arrived(FILE *stream);
