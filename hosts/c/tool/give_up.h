// How the tool ends on bad input, a failed write or a lack of memory.
#pragma once
#include <errno.h>
#include <stdio.h>
#include "sunprint.h"

// Says what's wrong with a file or an option, and exits with 2. During a save, call `abandon_save` instead.
_Noreturn void give_up(const char *subject, const char *why);

// Returns the words for an errno.
const char *reason_for(int error);

// This is fopen, but it gives up if that fails.
FILE *open_file(const char *path, const char *mode);

// Each call of the library that allocates goes in this, since it would otherwise abort if memory ran out.
#define WITHIN_MEMORY(path, ...) \
  do { \
    if (sunprint_TRY(NULL, __VA_ARGS__) != sunprint_RETURNED) give_up(path, reason_for(ENOMEM)); \
  } while (0)
