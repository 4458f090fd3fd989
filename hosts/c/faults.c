// Makes the C library's calls fail for the tests of the tool, which load this by LD_PRELOAD.
//
// FAULT="CALL FIRST LAST ERRNO" fails those calls of one function, counting from 1. With an ERRNO of 0,
// they do nothing but say that they worked, and with -1 they kill the tool.
// FAULT_CARD makes the disk act as a memory card, whose files all have the same owner and mode.
// FAULT_LARGEST_BLOCK is the most bytes of memory that can be had at once.
#define _GNU_SOURCE
#include <dlfcn.h>
#include <errno.h>
#include <signal.h>
#include <stdbool.h>
#include <stdio.h>
#include <stdlib.h>
#include <string.h>
#include <sys/stat.h>
#include <sys/xattr.h>
#include <unistd.h>

#define REAL(name) ((__typeof__(name) *)dlsym(RTLD_NEXT, #name))

static bool fails(const char *call) {
  static int calls;
  const char *fault = getenv("FAULT");
  char name[20];
  int first, last, error;
  if (!fault || sscanf(fault, "%19s %d %d %d", name, &first, &last, &error) != 4) return false;
  if (strcmp(name, call) != 0 || ++calls < first || calls > last) return false;
  if (error == -1) raise(SIGKILL);
  errno = error;
  return true;
}

static bool card_refuses(int error) {
  if (!getenv("FAULT_CARD")) return false;
  errno = error;
  return true;
}

static int as_on_card(int result, struct stat *found) {
  if (result == 0 && getenv("FAULT_CARD")) {
    found->st_uid = found->st_gid = 99;
    found->st_mode = (found->st_mode & S_IFMT) | 0777;
  }
  return result;
}

int stat(const char *path, struct stat *found) { return as_on_card(REAL(stat)(path, found), found); }

int fstat(int file, struct stat *found) { return as_on_card(REAL(fstat)(file, found), found); }

static int failure(void) { return errno == 0 ? 0 : -1; }

int fchown(int file, uid_t owner, gid_t group) {
  return fails("fchown") || card_refuses(EPERM) ? failure() : REAL(fchown)(file, owner, group);
}

int fchmod(int file, mode_t mode) {
  return fails("fchmod") || card_refuses(EPERM) ? failure() : REAL(fchmod)(file, mode);
}

ssize_t getxattr(const char *path, const char *name, void *value, size_t size) {
  return fails("getxattr") || card_refuses(ENOTSUP) ? -1 : REAL(getxattr)(path, name, value, size);
}

ssize_t fgetxattr(int file, const char *name, void *value, size_t size) {
  return fails("fgetxattr") || card_refuses(ENOTSUP) ? -1 : REAL(fgetxattr)(file, name, value, size);
}

int fsetxattr(int file, const char *name, const void *value, size_t size, int flags) {
  return fails("fsetxattr") || card_refuses(ENOTSUP) ? failure() : REAL(fsetxattr)(file, name, value, size, flags);
}

int fremovexattr(int file, const char *name) {
  return fails("fremovexattr") || card_refuses(ENOTSUP) ? failure() : REAL(fremovexattr)(file, name);
}

int fflush(FILE *file) { return fails("fflush") ? EOF : REAL(fflush)(file); }

int fclose(FILE *file) {
  int result = REAL(fclose)(file);
  return fails("fclose") ? EOF : result;
}

int fsync(int file) { return fails("fsync") ? -1 : REAL(fsync)(file); }

int renameat(int from_folder, const char *from, int to_folder, const char *to) {
  return fails("renameat") ? -1 : REAL(renameat)(from_folder, from, to_folder, to);
}

// dlsym may allocate, so these go by glibc's own names. To FAULT, all three are `malloc`.
void *__libc_malloc(size_t size), *__libc_calloc(size_t count, size_t size), *__libc_realloc(void *block, size_t size);

static bool lacks(size_t size) {
  const char *most = getenv("FAULT_LARGEST_BLOCK");
  if (!most || size <= strtoull(most, NULL, 10)) return fails("malloc");
  errno = ENOMEM;
  return true;
}

void *malloc(size_t size) { return lacks(size) ? NULL : __libc_malloc(size); }

void *calloc(size_t count, size_t size) { return lacks(count * size) ? NULL : __libc_calloc(count, size); }

void *realloc(void *block, size_t size) { return lacks(size) ? NULL : __libc_realloc(block, size); }
