// Numbers as the artist types them, in the patch file or on the command line.
#pragma once
#include <stdbool.h>
#include <stdint.h>

// Reads a whole number, and moves past it and the white space around it.
bool parse_whole(const char **text, uint32_t *whole);

// Reads a percentage that ends the text, and rounds it to an ink out of 65535.
bool parse_ink(const char *text, uint16_t *ink);
