// Who can open a file.
#pragma once

// Gives a private draft the owner, group, access list and mode of the file at `path`. It returns NULL, or
// why it couldn't.
const char *keep_access(const char *path, int draft);
