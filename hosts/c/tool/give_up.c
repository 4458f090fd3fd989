#include "give_up.h"
#include <string.h>
#include <unistd.h>

_Noreturn void give_up(const char *subject, const char *why) {
  fprintf(stderr, "negative: %s: %s\n", subject, why);
  _exit(2);  // `exit` would flush what's left of a picture.
}

const char *reason_for(int error) { return error == ENOMEM ? "too large for memory" : strerror(error); }

FILE *open_file(const char *path, const char *mode) {
  FILE *file = fopen(path, mode);
  if (!file) give_up(path, reason_for(errno));
  return file;
}
