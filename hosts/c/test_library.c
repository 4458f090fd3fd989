// Calls the library as an artist's tool would.
#include <pthread.h>
#include <stdio.h>
#include <stdlib.h>
#include <string.h>
#include "sunprint.h"

#define EXPECT(condition) \
  do { \
    if (!(condition)) { \
      fprintf(stderr, "%s:%d: failed: %s\n", __FILE__, __LINE__, #condition); \
      exit(1); \
    } \
  } while (0)

// These strips have one pixel for each patch.
static const uint8_t good_strip[] = {40, 40, 60, 140, 200, 240};
static const uint8_t flat_strip[] = {40, 40, 41, 140, 240, 238};
static const sunprint_Patch six_patches[] = {
  {.x = 0, .width = 1, .height = 1, .ink = 0 * 257},
  {.x = 1, .width = 1, .height = 1, .ink = 51 * 257},
  {.x = 2, .width = 1, .height = 1, .ink = 102 * 257},
  {.x = 3, .width = 1, .height = 1, .ink = 153 * 257},
  {.x = 4, .width = 1, .height = 1, .ink = 204 * 257},
  {.x = 5, .width = 1, .height = 1, .ink = 255 * 257},
};
static const sunprint_PatchSlice patches = {six_patches, 6};

static sunprint_Scan scan_of(const uint8_t *strip) {
  sunprint_Pixels pixels = {.kind = sunprint_Pixels_gray8, .gray8 = {strip, 6}};
  return (sunprint_Scan){.width = 6, .height = 1, .stride = 6, .pixels = pixels};
}

static void test_a_photograph_becomes_its_negative(void) {
  sunprint_Scan scan = scan_of(good_strip);
  uint8_t photo[] = {0, 204, 255, 204};
  sunprint_CalibrationOrRefusal result =
    sunprint_make_negative8(&scan, patches, (sunprint_MutableBytes){photo, 4});

  // 204 is four fifths of the way to white, as the patch that printed 200 is from 40 to 240.
  EXPECT(result.kind == sunprint_CalibrationOrRefusal_ok);
  EXPECT(memcmp(photo, (uint8_t[]){255 - 51, 255 - 204, 0, 255 - 204}, 4) == 0);
  EXPECT(result.ok.darkest.ink == 51 * 257 && result.ok.lightest.ink == 65535);
  EXPECT(result.ok.findings.tones == 5);
  sunprint_drop_Calibration(&result.ok);
}

static void test_a_strip_is_measured_and_its_curve_reused(void) {
  sunprint_Scan scan = scan_of(good_strip);
  sunprint_ReadingListOrRefusal readings = sunprint_measure(&scan, patches);
  EXPECT(readings.kind == sunprint_ReadingListOrRefusal_ok && readings.ok.size == 6);
  for (int i = 0; i < 6; i++) {
    EXPECT(readings.ok.data[i].ink == six_patches[i].ink && readings.ok.data[i].tone == good_strip[i] * 257);
  }
  sunprint_drop_ReadingList(&readings.ok);

  sunprint_CalibrationOrRefusal result = sunprint_calibrate(&scan, patches);
  EXPECT(result.kind == sunprint_CalibrationOrRefusal_ok);
  sunprint_IntList flat = result.ok.findings.flat_patches;
  EXPECT(flat.size == 2 && flat.data[0] == 0 && flat.data[1] == 1);

  // 153 should print 160, which is a third of the way from the patch of 140 to that of 200.
  EXPECT(sunprint_Curve_ink_for(&result.ok.curve, 153 * 257) == 170 * 257);
  uint8_t photo[] = {0, 153, 255};
  sunprint_Curve_convert8(&result.ok.curve, (sunprint_MutableBytes){photo, 2});
  EXPECT(memcmp(photo, (uint8_t[]){255 - 51, 255 - 170, 255}, 3) == 0);  // The last wasn't passed.
  sunprint_drop_Calibration(&result.ok);
}

static void test_an_ink_limit_ends_the_range(void) {
  sunprint_Scan scan = scan_of((const uint8_t[]){40, 60, 100, 180, 220, 240});
  uint16_t photo[] = {0, 32768, 65535};
  sunprint_CalibrationOrRefusal result =
    sunprint_make_negative16_up_to(&scan, patches, 49151, (sunprint_MutableU16Slice){photo, 3});
  EXPECT(result.kind == sunprint_CalibrationOrRefusal_ok);
  EXPECT(result.ok.lightest.ink == 49151 && result.ok.lightest.tone == 53969);
  EXPECT(photo[0] == 65535 && photo[1] == 35226 && photo[2] == 16384);
  sunprint_drop_Calibration(&result.ok);

  result = sunprint_calibrate_up_to(&scan, patches, 75);  // This isn't out of 65535.
  EXPECT(result.kind == sunprint_CalibrationOrRefusal_failed && result.failed.kind == sunprint_Refusal_too_few_tones);
  EXPECT(result.failed.too_few_tones.tones == 2);
  sunprint_drop_Refusal(&result.failed);

  sunprint_Patch crowded[6];
  memcpy(crowded, six_patches, sizeof crowded);
  for (int i = 0; i < 5; i++) crowded[i].ink = i;
  result = sunprint_calibrate_up_to(&scan, (sunprint_PatchSlice){crowded, 6}, 75);
  EXPECT(result.kind == sunprint_CalibrationOrRefusal_failed && result.failed.kind == sunprint_Refusal_low_ink_limit);
}

// Returns why a strip is refused, and checks that the photograph wasn't touched.
static sunprint_Refusal refusal_of(sunprint_Scan scan, sunprint_PatchSlice some_patches) {
  uint16_t photo[] = {1, 2, 3};
  sunprint_CalibrationOrRefusal result =
    sunprint_make_negative16(&scan, some_patches, (sunprint_MutableU16Slice){photo, 3});
  EXPECT(result.kind == sunprint_CalibrationOrRefusal_failed);
  EXPECT(photo[0] == 1 && photo[1] == 2 && photo[2] == 3);
  return result.failed;
}

static void test_a_flat_strip_lists_its_flat_patches(void) {
  sunprint_Refusal refusal = refusal_of(scan_of(flat_strip), patches);
  EXPECT(refusal.kind == sunprint_Refusal_too_few_tones && refusal.too_few_tones.tones == 3);
  sunprint_IntList flat = refusal.too_few_tones.flat_patches;
  EXPECT(flat.size == 5 && memcmp(flat.data, (int64_t[]){0, 1, 2, 4, 5}, 5 * sizeof(int64_t)) == 0);
  sunprint_drop_Refusal(&refusal);
}

static void test_mistakes_are_refused(void) {
  sunprint_Scan scan = scan_of(good_strip);
  scan.height = 2;
  EXPECT(refusal_of(scan, patches).kind == sunprint_Refusal_bad_scan_size);

  scan = scan_of(good_strip);
  scan.width = 5;
  sunprint_Refusal refusal = refusal_of(scan, patches);
  EXPECT(refusal.kind == sunprint_Refusal_bad_patch && refusal.bad_patch == 5);

  refusal = refusal_of((sunprint_Scan){0}, (sunprint_PatchSlice){NULL, 0});
  EXPECT(refusal.kind == sunprint_Refusal_too_few_tones && refusal.too_few_tones.tones == 0);
  sunprint_drop_Refusal(&refusal);
}

// These mistakes stop a call, which would abort the process outside sunprint_TRY.
static void test_a_stopped_call_harms_nothing(void) {
  uint8_t photo[6];
  memcpy(photo, good_strip, 6);
  sunprint_Scan in_the_photo = scan_of(photo), of_no_kind = scan_of(good_strip);
  of_no_kind.pixels.kind = 2;

  sunprint_MutableBytes pixels = {photo, 6};
  EXPECT(sunprint_TRY(NULL, sunprint_make_negative8(&in_the_photo, patches, pixels)) == sunprint_PANICKED);
  EXPECT(sunprint_TRY(NULL, sunprint_make_negative8(&of_no_kind, patches, pixels)) == sunprint_PANICKED);
  EXPECT(memcmp(photo, good_strip, 6) == 0);
}

// The drawn chart stands in for its scan, so each patch reads as the negative of its ink.
static void test_a_chart_is_drawn_and_its_patches_found(void) {
  sunprint_Chart chart = {.columns = 32, .rows = 16};
  sunprint_ChartPictureOrChartRefusal drawn = sunprint_Chart_draw(&chart, 10);
  EXPECT(drawn.kind == sunprint_ChartPictureOrChartRefusal_ok);
  sunprint_Pixels pixels = {.kind = sunprint_Pixels_gray8, .gray8 = {drawn.ok.pixels.data, drawn.ok.pixels.size}};
  sunprint_Scan scan = {.width = drawn.ok.width, .height = drawn.ok.height, .stride = drawn.ok.width, .pixels = pixels};

  sunprint_CornerArray4 corners = {{{10, 10}, {330, 10}, {330, 170}, {10, 170}}};
  sunprint_PatchListOrChartRefusal found = sunprint_Chart_patches(&chart, &corners);
  EXPECT(found.kind == sunprint_PatchListOrChartRefusal_ok);

  sunprint_ReadingListOrRefusal readings = sunprint_measure(&scan, (sunprint_PatchSlice){found.ok.data, found.ok.size});
  EXPECT(readings.kind == sunprint_ReadingListOrRefusal_ok && readings.ok.size == 512);
  for (int i = 0; i < 512; i++) EXPECT(readings.ok.data[i].tone == 65535 - readings.ok.data[i].ink);

  sunprint_drop_ReadingList(&readings.ok);
  sunprint_drop_PatchList(&found.ok);
  sunprint_drop_ChartPicture(&drawn.ok);
}

typedef struct {
  const sunprint_Curve *curve;
  sunprint_MutableU16Slice pixels;
} Band;

static void *convert_band(void *argument) {
  Band *band = argument;
  sunprint_Curve_convert16(band->curve, band->pixels);
  return NULL;
}

// An A4 sheet at 600 dpi with 256 patches on it, and a photograph of 100 megapixels that four
// threads convert with one curve.
static void test_full_size(void) {
  enum { WIDTH = 4960, HEIGHT = 7008, COLUMN = WIDTH / 16, ROW = HEIGHT / 16, BAND = 25000000 };
  uint16_t *sheet = malloc(sizeof(uint16_t) * WIDTH * HEIGHT);
  uint16_t *photo = malloc(sizeof(uint16_t) * 4 * BAND);
  EXPECT(sheet && photo);

  // The paper is even, and every fifth row is a white streak.
  sunprint_Patch grid[256];
  for (int i = 0; i < 256; i++) {
    grid[i] = (sunprint_Patch){
      .x = i % 16 * COLUMN, .y = i / 16 * ROW, .width = COLUMN, .height = ROW, .ink = i * 257};
  }
  for (int y = 0; y < HEIGHT; y++) {
    for (int x = 0; x < WIDTH; x++) {
      sheet[y * WIDTH + x] = y % 5 == 0 ? 65535 : grid[y / ROW * 16 + x / COLUMN].ink;
    }
  }
  for (int i = 0; i < 4 * BAND; i++) photo[i] = i % 65536;

  sunprint_Pixels pixels = {.kind = sunprint_Pixels_gray16, .gray16 = {sheet, WIDTH * HEIGHT}};
  sunprint_Scan scan = {.width = WIDTH, .height = HEIGHT, .stride = WIDTH, .pixels = pixels};
  sunprint_CalibrationOrRefusal result = sunprint_calibrate(&scan, (sunprint_PatchSlice){grid, 256});
  EXPECT(result.kind == sunprint_CalibrationOrRefusal_ok);

  pthread_t threads[4];
  Band bands[4];
  for (int i = 0; i < 4; i++) {
    bands[i] = (Band){&result.ok.curve, {photo + i * BAND, BAND}};
    EXPECT(pthread_create(&threads[i], NULL, convert_band, &bands[i]) == 0);
  }
  for (int i = 0; i < 4; i++) EXPECT(pthread_join(threads[i], NULL) == 0);

  // The four patches next to each end look like that end, so the usable inks are 4 to 251.
  for (int i = 0; i < 4 * BAND; i++) EXPECT(photo[i] == 65535 - (4 * 257 + i % 65536 * 247 / 255));

  sunprint_drop_Calibration(&result.ok);
  free(photo);
  free(sheet);
}

// A few missed patches clash with most of the others. Comparing every pair would take many minutes.
static void test_a_million_patches(void) {
  enum { COUNT = 1000000, MISSED = 10, APART = 50000 };
  uint16_t *strip = malloc(sizeof *strip * COUNT);
  sunprint_Patch *row = malloc(sizeof *row * COUNT);
  EXPECT(strip && row);
  for (int i = 0; i < COUNT; i++) {
    row[i] = (sunprint_Patch){.x = i, .width = 1, .height = 1, .ink = i / 16};
    strip[i] = row[i].ink;
  }
  for (int i = 0; i < MISSED; i++) strip[i * APART] = 65535;

  sunprint_Pixels pixels = {.kind = sunprint_Pixels_gray16, .gray16 = {strip, COUNT}};
  sunprint_Scan scan = {.width = COUNT, .height = 1, .stride = COUNT, .pixels = pixels};
  sunprint_CalibrationOrRefusal result = sunprint_calibrate(&scan, (sunprint_PatchSlice){row, COUNT});
  EXPECT(result.kind == sunprint_CalibrationOrRefusal_ok);
  sunprint_IntList spoiled = result.ok.findings.spoiled_patches;
  EXPECT(spoiled.size == MISSED);
  for (int i = 0; i < MISSED; i++) EXPECT(spoiled.data[i] == i * APART);

  sunprint_drop_Calibration(&result.ok);
  free(row);
  free(strip);
}

int main(void) {
  test_a_photograph_becomes_its_negative();
  test_a_strip_is_measured_and_its_curve_reused();
  test_an_ink_limit_ends_the_range();
  test_a_flat_strip_lists_its_flat_patches();
  test_mistakes_are_refused();
  test_a_stopped_call_harms_nothing();
  test_a_chart_is_drawn_and_its_patches_found();
  test_full_size();
  test_a_million_patches();
  puts("The library's C tests passed.");
}
