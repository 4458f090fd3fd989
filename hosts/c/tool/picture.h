// Gray pictures, as binary PGM files.
#pragma once
#include <stdbool.h>
#include <stdint.h>
#include <stdio.h>

typedef struct {
  uint32_t width, height, white;
  size_t size;
  void *pixels;  // These are uint8_t if white is 255, and uint16_t if it's 65535.
} Picture;

// Reads a picture, or gives up. The caller frees its pixels.
Picture read_picture(const char *path);

// Returns whether it was all written. This leaves the pixels in the file's byte order.
bool write_picture(FILE *file, Picture *picture);
