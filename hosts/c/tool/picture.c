#include "picture.h"
#include <ctype.h>
#include <stdlib.h>
#include "give_up.h"

// Returns the next character of a header, in which a comment counts as the end of its line.
static int header_char(FILE *file) {
  int c = getc(file);
  if (c == '#') while ((c = getc(file)) != '\n' && c != '\r' && c != EOF) {}
  return c;
}

// Reads a whole number, with the white space before it and one character of white space after it.
static bool read_number(FILE *file, uint32_t *number) {
  int c;
  while (isspace(c = header_char(file))) {}

  uint64_t value = 0;
  for (; isdigit(c) && value <= UINT32_MAX; c = header_char(file)) value = value * 10 + (c - '0');
  *number = (uint32_t)value;
  return isspace(c) && value <= UINT32_MAX;
}

static size_t pixel_bytes(const Picture *picture) { return picture->white == 255 ? 1 : 2; }

// Turns 16-bit pixels from the file's byte order to this machine's, or back.
static void swap_byte_order(Picture *picture) {
  if (picture->white == 255) return;
  const uint8_t *bytes = picture->pixels;
  uint16_t *pixels = picture->pixels;
  for (size_t i = 0; i < picture->size; i++) pixels[i] = bytes[2 * i] << 8 | bytes[2 * i + 1];
}

// Bytes that are left over mean that the header doesn't describe the pixels. White space is harmless,
// unless the first pixel looks like more of the header, which would have shifted them all.
static bool ends_cleanly(FILE *file, uint8_t first_byte) {
  int c = getc(file);
  bool may_be_shifted = isspace(first_byte) || first_byte == '#';
  while (!may_be_shifted && isspace(c)) c = getc(file);
  return c == EOF;
}

Picture read_picture(const char *path) {
  FILE *file = open_file(path, "rb");
  Picture picture;
  bool has_header = getc(file) == 'P' && getc(file) == '5' && read_number(file, &picture.width) &&
    read_number(file, &picture.height) && read_number(file, &picture.white);
  if (!has_header || picture.width == 0 || picture.height == 0) give_up(path, "not a binary PGM");
  if (picture.white != 255 && picture.white != 65535) give_up(path, "not 8 or 16 bits deep");

  picture.size = (size_t)picture.width * picture.height;
  picture.pixels = calloc(picture.size, pixel_bytes(&picture));
  if (!picture.pixels) give_up(path, reason_for(ENOMEM));
  if (fread(picture.pixels, pixel_bytes(&picture), picture.size, file) != picture.size) {
    give_up(path, "ends before its last pixel");
  }
  if (!ends_cleanly(file, *(uint8_t *)picture.pixels)) give_up(path, "has more bytes than its header says");

  fclose(file);
  swap_byte_order(&picture);
  return picture;
}

bool write_picture(FILE *file, Picture *picture) {
  swap_byte_order(picture);
  fprintf(file, "P5\n%u %u\n%u\n", picture->width, picture->height, picture->white);
  fwrite(picture->pixels, pixel_bytes(picture), picture->size, file);
  return fflush(file) == 0 && !ferror(file);
}
