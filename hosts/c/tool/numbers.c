#include "numbers.h"
#include <ctype.h>
#include <stdlib.h>

// Reads a number that's a whole word, and moves past it and the white space around it.
static bool parse_number(const char **text, double *number) {
  char *end;
  *number = strtod(*text, &end);
  if (end == *text || !(*end == '\0' || isspace((unsigned char)*end))) return false;
  while (isspace((unsigned char)*end)) end++;
  *text = end;
  return true;
}

bool parse_whole(const char **text, uint32_t *whole) {
  double number;
  if (!parse_number(text, &number) || !(number >= 0 && number <= UINT32_MAX)) return false;
  *whole = number;
  return *whole == number;
}

bool parse_ink(const char *text, uint16_t *ink) {
  double percent;
  if (!parse_number(&text, &percent) || *text != '\0' || !(percent >= 0 && percent <= 100)) return false;
  *ink = percent * 655.35 + 0.5;
  return true;
}
