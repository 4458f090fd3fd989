#!/bin/sh
set -e
# Builds the library for C, and tests it and its caller. It runs in the package's folder.

stet build --lib c sunprint.stet -o dist/c

compile() {
  cc -O2 -Wall -Wextra -Werror -iquote dist/c "hosts/c/$1.c" dist/c/sunprint_rt.c \
    dist/c/libsunprint.a -pthread -o "dist/$1"
}

compile test_library
dist/test_library

compile negative
cc -O2 -Wall -Wextra -Werror -shared -fPIC hosts/c/faults.c -ldl -o dist/faults.so
python3 -B hosts/c/test_negative.py
