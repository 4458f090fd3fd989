#include "access.h"
#include <limits.h>
#include <string.h>
#include <sys/stat.h>
#include <sys/xattr.h>
#include <unistd.h>
#include "give_up.h"

typedef struct {
  struct stat status;
  const char *list_name;
  size_t list_size;  // This is 0 if the file has no access list.
  char list[XATTR_SIZE_MAX];
} Access;

static const char *cannot_keep(const char *part, int error) {
  static char why[200];
  snprintf(why, sizeof why, "can't keep its %s: %s", part, reason_for(error));
  return why;
}

// Reads the file at `path`, or the open one if that's NULL.
static ssize_t read_list(const char *path, int descriptor, const char *name, Access *access) {
  access->list_name = name;
  return path ? getxattr(path, name, access->list, sizeof access->list)
              : fgetxattr(descriptor, name, access->list, sizeof access->list);
}

// Reads the file at `path`, or the open one if that's NULL. It returns NULL, or why it couldn't.
static const char *read_access(const char *path, int descriptor, Access *access) {
  if ((path ? stat(path, &access->status) : fstat(descriptor, &access->status)) != 0) return reason_for(errno);

  // A disk has one of these kinds of list, or neither.
  ssize_t size = read_list(path, descriptor, "system.posix_acl_access", access);
  if (size < 0 && errno == ENOTSUP) size = read_list(path, descriptor, "system.nfs4_acl", access);
  if (size < 0 && errno != ENODATA && errno != ENOTSUP) return cannot_keep("access list", errno);
  access->list_size = size < 0 ? 0 : size;
  return NULL;
}

static bool have_same_list(const Access *a, const Access *b) {
  return a->list_size == b->list_size && memcmp(a->list, b->list, a->list_size) == 0;
}

// Returns what to blame if a call turns out to have had no effect.
static int error_from(int result) { return result == 0 ? EPERM : errno; }

// Each step is judged by what the draft then has, since a memory card refuses calls that it doesn't need,
// and some disks ignore them. The order lets nobody else in on the way, and the mode is last because the
// other steps change it.
const char *keep_access(const char *path, int draft) {
  static Access old, now;  // Each takes 64 KB.
  const char *why = read_access(path, -1, &old);
  if (why) return why;

  int error = error_from(fchown(draft, old.status.st_uid, old.status.st_gid));
  if ((why = read_access(NULL, draft, &now))) return why;
  if (now.status.st_uid != old.status.st_uid || now.status.st_gid != old.status.st_gid) {
    return cannot_keep("owner and group", error);
  }

  // The draft may have got a list from its folder.
  error = error_from(old.list_size > 0 ? fsetxattr(draft, old.list_name, old.list, old.list_size, 0)
                                       : fremovexattr(draft, old.list_name));
  if ((why = read_access(NULL, draft, &now))) return why;
  if (!have_same_list(&now, &old)) return cannot_keep("access list", error);

  if (now.status.st_mode == old.status.st_mode) return NULL;
  error = error_from(fchmod(draft, old.status.st_mode & 07777));
  if ((why = read_access(NULL, draft, &now))) return why;
  return now.status.st_mode == old.status.st_mode && have_same_list(&now, &old) ? NULL : cannot_keep("mode", error);
}
