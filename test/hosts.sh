#!/bin/sh
set -e
# Builds the library for C, and tests it and its caller. It runs in the package's folder.

stet build --lib c sunprint.stet -o dist/c

compile() {
  cc -O2 -Wall -Wextra -Werror -iquote dist/c "$@" dist/c/sunprint_rt.c dist/c/libsunprint.a -pthread
}

compile -o dist/test_library hosts/c/test_library.c
dist/test_library

compile -o dist/negative hosts/c/negative.c hosts/c/tool/*.c
cc -O2 -Wall -Wextra -Werror -shared -fPIC hosts/c/faults.c -ldl -o dist/faults.so
python3 -B -m unittest discover -s hosts/c
