// The records program on a disk that fails. A save takes five steps to become durable: it creates
// a draft, writes it, syncs it, renames it, and syncs the folder. FAILING names the one that fails:
// create, write, draft, rename or folder. If it's `unsupported`, the medium has no sync at all.
#include <errno.h>
#include <fcntl.h>
#include <stdbool.h>
#include <stdio.h>
#include <stdlib.h>
#include <string.h>
#include <sys/stat.h>
#include <unistd.h>

static bool is_failing(const char *step, int error) {
  const char *failing = getenv("FAILING");
  if (!failing || strcmp(failing, step) != 0) return false;
  errno = error;
  return true;
}

static int faulty_mkstemp(char *name) {
  if (is_failing("create", EACCES)) return -1;
  int file = mkstemp(name);
  return is_failing("write", ENOSPC) ? dup2(open("/dev/full", O_WRONLY), file) : file;
}

// The plan is the only file that's synced, and one that's still empty hasn't left stdio's buffer.
static int faulty_fsync(int file) {
  struct stat facts;
  if (fstat(file, &facts) != 0) return -1;
  if (S_ISREG(facts.st_mode) && facts.st_size == 0) abort();
  if (is_failing("unsupported", EINVAL)) return -1;
  return is_failing(S_ISDIR(facts.st_mode) ? "folder" : "draft", EIO) ? -1 : fsync(file);
}

static int faulty_rename(const char *from, const char *to) { return is_failing("rename", EIO) ? -1 : rename(from, to); }

#define mkstemp faulty_mkstemp
#define fsync faulty_fsync
#define rename faulty_rename
#include "records.c"
