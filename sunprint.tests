import random
import ./scan { Pixels }

const six_pixels: List<u8> = [10, 10, 200, 10, 10, 200]

fn small_scan() -> Scan {
  Scan { width: 3, height: 2, stride: 3, pixels: :gray8(six_pixels) }
}

const corner = Patch { x: 2, y: 1, width: 1, height: 1, ink: 0 }

test "each patch is measured" {
  left = Patch { x: 0, y: 0, width: 2, height: 2, ink: 0 }
  expect measure(small_scan(), [corner, left]).map(reading => reading.tone) == [200 * 257, 10 * 257]
}

test "a scan that lacks some of its pixels is refused" {
  huge = u32.max_value()
  (width, height, stride) = each((u32(3), u32(3), u32(3)), (3, 2, 4), (3, 2, 2), (huge, huge, huge))
  expect measure(Scan { ..small_scan(), width, height, stride }, [corner]) fails :bad_scan_size
}

test "a patch that's empty or outside the scan is named" {
  bad = each(
    Patch { ..corner, width: 0 },
    Patch { ..corner, height: 0 },
    Patch { ..corner, width: 2 },
    Patch { ..corner, height: 2 },
    Patch { ..corner, x: u32.max_value() },
    Patch { ..corner, y: u32.max_value() },
  )
  expect measure(small_scan(), [corner, bad, bad]) fails :bad_patch(1)
}

test "a patch that fills a scan is read, though the last row has no padding" {
  window = Scan { ..small_scan(), width: 2, stride: 4 }
  whole = Patch { x: 0, y: 0, width: 2, height: 2, ink: 7 }
  expect measure(window, [whole]) == [Reading { ink: 7, tone: 10 * 257 }]
  expect measure(Scan { ..window, pixels: :gray8(six_pixels[..5]) }, [whole]) fails :bad_scan_size
}

// A scan with one pixel for each patch.
fn scan_of(tones: [u8]) -> Scan {
  Scan { width: u32(tones.size), height: 1, stride: u32(tones.size), pixels: :gray8(tones) }
}

// Patches for `scan_of`, at inks 0, 1000, 2000 and so on.
fn row_of_patches(count: Size) -> List<Patch> {
  List.filled_by(count, i => Patch { x: u32(i), y: 0, width: 1, height: 1, ink: u16(i * 1000) })
}

fn calibrate_tones(tones: [u8]) -> Calibration {
  calibrate(scan_of(tones), row_of_patches(tones.size))
}

fn flat_if_refused(tones: [u8]) -> (Size, List<Size>)? {
  _ = calibrate_tones(tones) catch :too_few_tones(found) {
    return (found.tones, found.flat_patches)
  }

  none
}

test "a usable strip gives its range and its flat patches" {
  result = calibrate_tones([40, 41, 70, 120, 110, 180, 230, 230])
  expect result.darkest == Reading { ink: 1000, tone: 41 * 257 }
  expect result.lightest == Reading { ink: 6000, tone: 230 * 257 }
  expect result.findings
    == Findings { tones: 5, flat_patches: [0, 1, 3, 4, 6, 7], spoiled_patches: [] }
}

test flat_if_refused {
  [40, 45, 50, 55, 60]        => none
  [40, 45, 50, 55, 59]        => some((4, [3, 4]))
  [40, 40, 40, 130, 230, 230] => some((3, [0, 1, 2, 4, 5]))
  [230, 180, 130, 80, 40]     => some((0, []))  // The strip is upside down.
  [68, 61, 54, 47, 40]        => some((1, [0, 1, 2, 3, 4]))  // So is this, but it's too faint to clash.
  [40, 130, 230]              => some((3, []))
  []                          => some((0, []))
}

test "flat patches are named by their places in the caller's array" {
  patches = row_of_patches(4).reversed()
  expect calibrate(scan_of([40, 40, 130, 230]), patches) fails :too_few_tones(Findings {
    tones: 3,
    flat_patches: [2, 3],
    spoiled_patches: [],
  })
}

test "a refused strip leaves the photograph untouched" (narrow: List<u8>, wide: List<u16>) {
  scan = scan_of([40, 40, 40, 130, 230, 230])
  patches = row_of_patches(each(6, 7))  // The seventh is outside the scan.
  var narrow_after = copy narrow, wide_after = copy wide
  expect make_negative8(scan, patches, edit narrow_after) fails _
  expect make_negative16(scan, patches, edit wide_after) fails _
  expect narrow_after == narrow and wide_after == wide
}

// Patches for `scan_of`, with inks in percent.
fn patches_at(percents: [u8]) -> List<Patch> {
  require every percent in percents { percent <= 100 }

  List.filled_by(percents.size, i => Patch {
    x: u32(i),
    y: 0,
    width: 1,
    height: 1,
    ink: u16((Int(percents[i]) * 65535 + 50) / 100),
  })
}

const tenths: List<u8> = [0, 10, 20, 30, 40, 50, 60, 70, 80, 90, 100]
const fifths: List<u8> = [0, 20, 40, 60, 80, 100]

// Makes an 8-bit negative by the call that takes a limit, or by the one that doesn't.
fn convert(tones: [u8], patches: [Patch], edit photo: [u8], max_ink: u16?) -> Calibration {
  if max_ink is some(limit) {
    make_negative8_up_to(scan_of(tones), patches, limit, edit photo)
  } else {
    make_negative8(scan_of(tones), patches, edit photo)
  }
}

// Returns what a strip shows, and the negative of a photograph.
fn negative_of(
  photo: [u8],
  tones: [u8],
  percents: [u8],
  max_ink: u16? = none,
) -> (Calibration, List<u8>) {
  var negative = copy photo
  calibration = convert(tones, patches_at(percents), edit negative, max_ink)
  (calibration, negative)
}

const every_tone: List<u8> = List.filled_by(256, tone => u8(tone))

// Returns a strip's findings, and `every_tone` after the call, which is its negative unless the
// strip is refused.
fn outcome_of(tones: [u8], patches: [Patch], max_ink: u16? = none) -> (Findings, List<u8>) {
  var ramp = copy every_tone
  calibration = convert(tones, patches, edit ramp, max_ink) catch :too_few_tones(found)
      | :too_many_spoiled(found) {
    return (found, ramp)
  }

  (calibration.findings, ramp)
}

test "a patch that the brush missed doesn't cost the print its shadows" {
  tones: List<u8> = [240, 60, 80, 100, 120, 140, 160, 180, 200, 220, 240]
  (result, negative) = negative_of([0, 85, 255], tones, tenths)
  expect result.findings == Findings { tones: 10, flat_patches: [], spoiled_patches: [0] }
  expect negative == [229, 153, 0]

  calibration = calibrate(scan_of(tones), patches_at(tenths))
  expect calibration.darkest.ink == 6554 and calibration.lightest.ink == 65535
  expect measure(scan_of(tones), patches_at(tenths)).map(reading => u8(reading.tone / 257)) == tones
}

test "clashes are counted again once a patch is set aside" {
  tones: List<u8> = [40, 60, 80, 240, 120, 140, 160, 180, 200, 40, 240]
  (result, negative) = negative_of([0, 85, 255], tones, tenths)
  expect result.findings == Findings { tones: 9, flat_patches: [], spoiled_patches: [3, 9] }
  expect negative == [255, 170, 0]
}

test "a patch with two clashes is spoiled" {
  tones: List<u8> = [40, 60, 150, 100, 120, 140, 160, 180, 200, 220, 240]
  (result, negative) = negative_of([0, 85, 255], tones, tenths)
  expect result.findings == Findings { tones: 10, flat_patches: [], spoiled_patches: [2] }
  expect negative == [255, 170, 0]
}

test "a patch with one clash is pooled" {
  tones: List<u8> = [40, 60, 149, 100, 120, 140, 160, 180, 200, 220, 240]
  (result, negative) = negative_of([0, 85, 255], tones, tenths)
  expect result.findings == Findings { tones: 9, flat_patches: [2, 3, 4], spoiled_patches: [] }
  expect negative == [255, 192, 0]
}

test "one repeat of an ink can be spoiled, and isn't flat even if the others are" {
  percents: List<u8> = [0, 20, 40, 40, 40, 60, 80, 100]
  (result, negative) = negative_of([0, 85, 255], [40, 80, 120, 120, 150, 160, 200, 240], percents)
  expect result.findings == Findings { tones: 6, flat_patches: [], spoiled_patches: [4] }
  expect negative == [255, 170, 0]

  (flatter, _) = negative_of([0, 85, 255], [40, 120, 120, 120, 150, 160, 200, 240], percents)
  expect flatter.findings.flat_patches == [1, 2, 3]
}

test "spoiled patches don't count toward the five tones" {
  expect negative_of([0, 85, 255], [240, 40, 40, 100, 160, 220], fifths) fails :too_few_tones(
    Findings { tones: 4, flat_patches: [1, 2], spoiled_patches: [0] }
  )

  expect negative_of([0, 85, 255], [240, 200, 160, 120, 80, 40], fifths) fails :too_few_tones(
    Findings { tones: 0, flat_patches: [], spoiled_patches: [0, 1, 2, 3, 4, 5] }
  )
}

test "a strip with more than a quarter of its patches spoiled is refused" {
  scan = scan_of([40, 60, 80, 170, 170, 130, 140, 180, 200, 220, 240])

  // That reason comes first, even if the inks are also too close together.
  divisor = each(u16(1), 100)
  patches = patches_at(tenths).map(patch => Patch { ..patch, ink: patch.ink / divisor })
  var narrow: List<u8> = [0, 85, 255], wide: List<u16> = [0, 85, 255]
  expect make_negative8(scan, patches, edit narrow) fails :too_many_spoiled(Findings {
    tones: 7,
    flat_patches: [],
    spoiled_patches: [3, 4, 5, 6],
  })

  expect make_negative16(scan, patches, edit wide) fails :too_many_spoiled(_)
  expect narrow == [0, 85, 255] and wide == [0, 85, 255]
}

test "exactly a quarter of the patches may be spoiled" {
  scan = scan_of([240, 40, 80, 120, 160, 200, 240, 40])
  patches = patches_at([0, 10, 20, 40, 60, 80, 90, 100])
  result = calibrate(scan, patches)
  expect result.findings.spoiled_patches == [0, 7]
  expect result.darkest.ink == patches[1].ink and result.lightest.ink == patches[6].ink
  expect calibrate(scan, patches.filter(patch => patch.x != 3)) fails :too_many_spoiled(_)
}

type AnyTones = List<u8> where it.size <= 30

test "however wild the strip, its negative is in order and fills the usable range" (
  middle: AnyTones,
) {
  // These ends leave room for five tones, whatever comes between them.
  tones: List<u8> =
    [0, 0, 0, 0, 0, 0, 0, 0, 30, 60] + middle.map(tone => 80 + tone / 3) + [190, 220, 255, 255]
  var ramp = copy every_tone
  patches = row_of_patches(tones.size)
  result = make_negative8(scan_of(tones), patches, edit ramp) catch :too_many_spoiled(found) {
    expect 4 * found.spoiled_patches.size > tones.size
    make_negative8(
      scan_of(tones),
      unspoiled_indexes(found, tones.size).map(i => patches[i]),
      edit ramp,
    )
  }

  expect ramp.reversed().is_sorted()
  expect ramp[0] == 255 - 27 and ramp[255] == 255 - (Int(result.lightest.ink) + 128) / 257
  expect result.darkest.ink == 7000 and result.lightest.ink == (tones.size - 2) * 1000
}

// A strip that mostly rises, with few inks so that they repeat, and with tones that stray enough to
// be pooled. The brush misses a patch now and then.
data Swatch { step: u8, stray: u8 }
type Swatches = List<Swatch> where it.size <= 30

fn tones_of(swatches: [Swatch]) -> List<u8> {
  swatches.map(swatch => if swatch.stray % 16 == 7 {
    u8(240)
  } else {
    swatch.step % 12 * 17 + swatch.stray % 40
  })
}

fn patches_of(swatches: [Swatch]) -> List<Patch> {
  row_of_patches(swatches.size)
    .map(patch => Patch { ..patch, ink: u16(swatches[patch.x].step % 12) * 5000 })
}

test "the order of the patches only changes how they're numbered" (swatches: Swatches, seed: u32) {
  var order = List.filled_by(swatches.size, i => i), rng = random.new(seed)
  rng.shuffle(edit order)
  (found, ramp) = outcome_of(tones_of(swatches), patches_of(swatches))
  shuffled = order.map(i => swatches[i])
  (found_shuffled, ramp_shuffled) = outcome_of(tones_of(shuffled), patches_of(shuffled))

  expect ramp_shuffled == ramp and found_shuffled.tones == found.tones
  expect found_shuffled.flat_patches.map(i => order[i]).sorted()
    == found.flat_patches.map(i => Int(i))
  expect found_shuffled.spoiled_patches.map(i => order[i]).sorted()
    == found.spoiled_patches.map(i => Int(i))
}

// Returns the indexes of the patches that aren't spoiled.
fn unspoiled_indexes(found: Findings, patches: Size) -> List<Size> {
  List.filled_by(patches, i => Size(i)).filter(i => not found.spoiled_patches.has(i))
}

test "striking the spoiled patches from the list only changes how the rest are numbered" (
  swatches: Swatches,
) {
  (found, ramp) = outcome_of(tones_of(swatches), patches_of(swatches))
  kept = unspoiled_indexes(found, swatches.size)
  struck = kept.map(i => swatches[i])
  (found_struck, ramp_struck) = outcome_of(tones_of(struck), patches_of(struck))

  is_too_spoiled = 4 * found.spoiled_patches.size > swatches.size
  expect ramp == if is_too_spoiled { every_tone } else { ramp_struck }
  expect found_struck.tones == found.tones and found_struck.spoiled_patches.is_empty()
  expect found_struck.flat_patches.map(i => kept[i]) == found.flat_patches
}

test "a strip with more inks than tones always has flat patches to show for it" (
  swatches: Swatches,
) {
  (found, _) = outcome_of(tones_of(swatches), patches_of(swatches))
  inks = Set.of(unspoiled_indexes(found, swatches.size).map(i => swatches[i].step % 12)).size
  expect found.tones <= inks
  expect found.flat_patches.is_empty() == (found.tones == inks)
}

// Five patches in equal steps, from clear film to the last ink.
fn five_steps_to(last_ink: Int) -> List<Patch> {
  row_of_patches(5).map(patch => Patch { ..patch, ink: u16(patch.x * last_ink / 4) })
}

test "inks that are given in percent, or out of 255, don't wipe out the photograph" {
  scan = scan_of([40, 80, 120, 160, 200])
  patches = five_steps_to(each(100, 255))
  var narrow: List<u8> = [0, 128, 255], wide: List<u16> = [0, 32_768, 65_535]
  expect make_negative8(scan, patches, edit narrow) fails :narrow_ink_range
  expect make_negative16(scan, patches, edit wide) fails :narrow_ink_range
  expect narrow == [0, 128, 255] and wide == [0, 32_768, 65_535]
}

test "the usable range has to span four levels of ink" {
  scan = scan_of([40, 80, 120, 160, 200])
  var photo: List<u8> = [0, 64, 128, 192, 255]
  expect make_negative8(scan, five_steps_to(1027), edit photo) fails :narrow_ink_range
  _ = make_negative8(scan, five_steps_to(1028), edit photo)
  expect photo == [255, 254, 253, 252, 251]
}

test "flat ends don't count toward the range of ink" {
  patches = five_steps_to(100) + [Patch { x: 4, y: 0, width: 1, height: 1, ink: 65_535 }]
  expect calibrate(scan_of([40, 80, 120, 160, 200]), patches) fails :narrow_ink_range
}

const steep_middle: List<u8> = [40, 60, 100, 180, 220, 240]
const blocked_shadows: List<u8> = [40, 40, 60, 140, 200, 240]
const three_quarters: u16 = 49_151

test "inks out of 4095 are accepted, and give a very thin negative" {
  patches = row_of_patches(6).map(patch => Patch { ..patch, ink: u16(patch.x * 819) })
  var photo: List<u8> = [0, 255]
  expect make_negative8(scan_of(steep_middle), patches, edit photo).findings.tones == 6
  expect photo == [255, 239]
}

test "the whole photograph fits under an ink limit" {
  (result, negative) =
    negative_of([0, 51, 102, 153, 204, 255], steep_middle, fifths, three_quarters)
  expect negative == [255, 186, 148, 126, 105, 64]
  expect result.findings == Findings { tones: 5, flat_patches: [], spoiled_patches: [] }
}

test "the range ends at the limit, with the tone that's on the line there" {
  var photo: List<u16> = [0, 32_768, 65_535]
  result = make_negative16_up_to(scan_of(steep_middle), patches_at(fifths), 49_151, edit photo)
  expect result.lightest == Reading { ink: 49_151, tone: 53_969 }
  expect photo == [65_535, 35_226, 16_384]
}

test "a limit may be at a patch, or between two" {
  expect negative_of([0, 51, 255], steep_middle, fifths, 52_428).1 == [255, 184, 51]
  expect negative_of([0, 51, 255], steep_middle, fifths, 47_513).1 == [255, 187, 70]
}

test "a flat light end is only listed if it counts under the limit" {
  max_ink = each(three_quarters, 52_428, 62_258, full_ink)
  (result, negative) = negative_of([0, 51, 255], [40, 60, 100, 180, 240, 240], fifths, max_ink)
  expect negative == if max_ink == three_quarters { [255, 182, 64] } else { [255, 179, 51] }
  expect result.lightest.ink == min(max_ink, 52_428)
  flat_patches: List<Size> = if max_ink <= 52_428 { [] } else { [4, 5] }
  expect result.findings == Findings { tones: 5, flat_patches, spoiled_patches: [] }
}

test "black keeps its ink under a limit, and white gets the nearest that 8 bits hold" {
  (result, negative) = negative_of([0, 51, 255], blocked_shadows, fifths, 55_705)
  expect result.darkest.ink == 13_107 and result.lightest.ink == 55_705
  expect negative == [204, 144, 38]
}

test "white gets the limit, even where less ink prints the same" {
  tones: List<u8> = [40, 80, 120, 160, 200, 200, 205]
  (result, negative) =
    negative_of([0, 254, 255], tones, [0, 20, 40, 60, 70, 75, 100], three_quarters + 1)
  expect result.lightest.tone == 200 * 257 and negative == [255, 77, 64]
}

test "the range ends short of the limit if the last patch that counts is flat" {
  tones: List<u8> = [40, 80, 120, 160, 200, 200, 240]
  expect negative_of([0, 254, 255], tones, [0, 20, 40, 60, 70, 80, 100], three_quarters).1
    == [255, 77, 76]
}

const seven_tenths: u16 = 45_875
const up_to_the_smears: List<u8> = [40, 60, 80, 100, 120, 140, 160, 180]

test "smears beyond the limit don't spoil a good patch, or the strip" {
  smear = each(u8(135), 60)
  (result, negative) =
    negative_of([0, 51, 255], up_to_the_smears + [smear; 3], tenths, seven_tenths)
  expect negative == [255, 219, 76]
  expect result.darkest.ink == 0 and result.lightest.ink == seven_tenths
  expect result.findings == Findings { tones: 8, flat_patches: [], spoiled_patches: [] }
}

test "ignored patches keep their numbers, and have to be in the scan" {
  tones: List<u8> = [135, 135, 135, 180, 160, 140, 120, 100, 80, 40, 40]
  (result, negative) = negative_of([0, 51, 255], tones, tenths.reversed(), seven_tenths)
  expect negative == [229, 212, 76]
  expect result.darkest.ink == 6554 and result.lightest.ink == seven_tenths
  expect result.findings == Findings { tones: 7, flat_patches: [9, 10], spoiled_patches: [] }

  var patches = patches_at(tenths.reversed())
  patches[0] = each(Patch { ..patches[0], x: 11 }, Patch { ..patches[0], width: 0 })
  expect calibrate_up_to(scan_of(tones), patches, seven_tenths) fails :bad_patch(0)
}

test "the first ink above the limit counts, and the next doesn't take its place if it's spoiled" {
  tones = up_to_the_smears + [60, each(u8(60), 220), 60]
  (result, negative) = negative_of([0, 51, 255], tones, tenths, three_quarters)
  expect negative == [255, 219, 76]
  expect result.darkest.ink == 0 and result.lightest.ink == seven_tenths
  expect result.findings == Findings { tones: 8, flat_patches: [], spoiled_patches: [8] }
}

test "every patch of the first ink above the limit counts" {
  (ink, spoiled) = each((u8(80), 1), (81, 0))
  (result, negative) =
    negative_of([0, 51, 255], steep_middle + [40], fifths + [ink], three_quarters)
  expect result.findings.spoiled_patches == List.filled(spoiled, Size(6))
  expect negative == [255, 186, 64]
}

test "ignored patches don't count toward the quarter that may be spoiled" {
  scan = scan_of([240, 40, 80, 120, 160, 200, 40, 220, 230, 240, 250])
  expect calibrate(scan, patches_at(tenths)).findings.spoiled_patches == [0, 6]
  expect calibrate_up_to(scan, patches_at(tenths), 39_321) fails :too_many_spoiled(Findings {
    tones: 5,
    flat_patches: [],
    spoiled_patches: [0, 6],
  })
}

test "a limit that leaves too few tones is refused" {
  (max_ink, tones) = each((u16(0), 1), (13_107, 2), (13_108, 3), (39_321, 4))
  (found, ramp) = outcome_of(steep_middle, patches_at(fifths), max_ink)
  expect found == Findings { tones, flat_patches: [], spoiled_patches: [] }
  expect ramp == every_tone
}

test "a limit has to leave four levels of ink above black's" {
  scan = scan_of(blocked_shadows)
  inks: List<u16> = [0, 13_107, 13_108, 13_109, 13_110, 65_535]
  patches = row_of_patches(6).map(patch => Patch { ..patch, ink: inks[patch.x] })
  low = each(u16(13_111), 13_107 + 1027)
  var narrow: List<u8> = [0, 255], wide: List<u16> = [0, 32_768, 65_535]
  expect make_negative8_up_to(scan, patches, low, edit narrow) fails :low_ink_limit
  expect make_negative16_up_to(scan, patches, low, edit wide) fails :low_ink_limit
  expect narrow == [0, 255] and wide == [0, 32_768, 65_535]

  _ = make_negative8_up_to(scan, patches, 13_107 + 1028, edit narrow)
  expect narrow == [204, 200]
}

test "the refusal of the patches that count comes before the limit's" {
  scan = scan_of([40, 80, 120, 160, 200])
  expect calibrate_up_to(scan, five_steps_to(1027), 1000) fails :narrow_ink_range
  expect calibrate_up_to(scan, row_of_patches(4), 0) fails :too_few_tones(_)
}

test "a limit in the faint first steps leaves two tones, and doesn't cost the photograph" {
  tones: List<u16> = [0, 1284, 1285, 20_000, 40_000, 60_000]
  scan = Scan { width: 6, height: 1, stride: 6, pixels: :gray16(tones) }
  var photo: List<u8> = [0, 85, 170, 255]
  expect make_negative8_up_to(scan, patches_at(fifths), 81 * 257, edit photo) fails :too_few_tones(
    Findings { tones: 2, flat_patches: [0, 1, 2], spoiled_patches: [] }
  )
  expect photo == [0, 85, 170, 255]
}

// Returns the patches that count under a limit, as if the artist had struck the others by hand.
fn struck_beyond(max_ink: u16, patches: [Patch]) -> List<Patch> {
  patches.filter(patch => not patches.any(other => max_ink <= other.ink < patch.ink))
}

test "ignored patches might as well be struck from the list, whatever they read" (seed: u32) {
  var rng = random.new(seed)
  swatches = List.filled_by(rng.below(31), _ => Swatch {
    step: u8(rng.below(256)),
    stray: u8(rng.below(256)),
  })

  max_ink = u16(rng.below(27) * 2500)
  (tones, patches) = (tones_of(swatches), patches_of(swatches))
  struck = struck_beyond(max_ink, patches)
  smeared =
    patches.map(patch => if struck.has(patch) { tones[patch.x] } else { u8(rng.below(256)) })

  (found, ramp) = outcome_of(smeared, patches, max_ink)
  (found_struck, ramp_struck) = outcome_of(tones, struck, max_ink)
  expect ramp == ramp_struck and found.tones == found_struck.tones
  expect found.flat_patches.map(i => patches[i]) == found_struck.flat_patches.map(i => struck[i])
  expect found.spoiled_patches.map(i => patches[i])
    == found_struck.spoiled_patches.map(i => struck[i])

  // What's left is judged as it is with no limit.
  expect found_struck == outcome_of(tones, struck, full_ink).0
}

// A simulated paper, which stays dark up to the `toe` ink and is blank from the `shoulder` on.
// Between them it follows a lopsided S. Inks and tones go from 0 to 1.
data Paper { toe: F64, shoulder: F64, skew: F64 }

fn Paper.random(edit rng: random.Rng) -> Paper {
  Paper {
    toe: 0.25 * rng.float(),
    shoulder: 0.75 + 0.25 * rng.float(),
    skew: 0.8 + 0.7 * rng.float(),
  }
}

fn Paper.tone(self, ink: u16) -> F64 {
  x = ((F64(ink) / 65535.0 - @toe) / (@shoulder - @toe)).clamp(0.0, 1.0).pow(@skew)
  0.15 + 0.75 * x * x * (3.0 - 2.0 * x)
}

const side = 20

// Prints and scans square patches, one above the other. Each has grain, a white streak across a
// fifth of it, and a black streak down a tenth.
fn Paper.scan_pixels(self, patches: [Patch], edit rng: random.Rng) -> List<u16> {
  var pixels = List<u16>()
  for patch in patches {
    (missed, puddle) = (rng.below(side - 4), rng.below(side - 2))
    for y in 0..side {
      for x in 0..side {
        grain = (rng.float() - 0.5) * 0.03
        tone = if missed <= y < missed + 4 {
          1.0
        } else if puddle <= x < puddle + 2 {
          0.0
        } else {
          @tone(patch.ink) + grain
        }

        pixels.push(u16((tone * 65535.0).to_int_clamped(0, 65535)))
      }
    }
  }

  pixels
}

// Patches for `scan_pixels`, one above the other.
fn column_of_patches(inks: [u16]) -> List<Patch> {
  List.filled_by(inks.size, i => Patch {
    x: 0,
    y: u32(i * side),
    width: side,
    height: side,
    ink: inks[i],
  })
}

fn column_scan(pixels: Pixels, patches: [Patch]) -> Scan {
  Scan { width: side, height: u32(patches.size * side), stride: side, pixels }
}

const twentieths: List<u16> = List.filled_by(21, i => u16(i * 65535 / 20))
const wide_ramp: List<u16> = List.filled_by(256, step => u16(step * 257))

// Returns the tones that a negative prints.
fn Paper.print(self, negative: [u16]) -> List<F64> { negative.map(value => @tone(65535 - value)) }

// Checks that the print of `wide_ramp` strays from a straight line by less than `allowed`.
fn expect_even(print: [F64], allowed: F64) {
  for step, tone in print {
    even = print[0] + (print[255] - print[0]) * F64(step) / 255.0
    expect (tone - even).abs() < allowed
  }
}

test "a ramp prints evenly on the paper that the strip was printed on" (seed: u32) {
  var rng = random.new(seed)
  paper = Paper.random(edit rng)
  patches = column_of_patches(twentieths)
  pixels = paper.scan_pixels(patches, edit rng)
  scan = column_scan(:gray16(pixels), patches)

  var ramp = copy wide_ramp
  _ = make_negative16(scan, patches, edit ramp)
  print = paper.print(ramp)

  // It reaches within 2.5% of each of the paper's ends, and keeps within 1% of a straight line.
  expect print[0] < 0.175 and print[255] > 0.875
  expect_even(print, 0.01)
}

test "a ramp prints evenly under any limit that leaves room for it" (seed: u32) {
  var rng = random.new(seed)
  paper = Paper.random(edit rng)
  patches = column_of_patches(twentieths)
  pixels = paper.scan_pixels(patches, edit rng)
  scan = column_scan(:gray16(pixels), patches)
  least = Int(calibrate(scan, patches).darkest.ink) + 4 * 257
  max_ink = u16(least + rng.below(65_536 - least))
  unlimited = calibrate(scan, struck_beyond(max_ink, patches)) catch :too_few_tones(_) {
    expect calibrate_up_to(scan, patches, max_ink) fails :too_few_tones(_)
    return
  }

  var ramp = copy wide_ramp
  result = make_negative16_up_to(scan, patches, max_ink, edit ramp)
  inks = ramp.map(value => 65535 - value)
  expect result.findings == unlimited.findings and inks.is_sorted()
  expect inks[0] == unlimited.darkest.ink and inks[255] == min(max_ink, unlimited.lightest.ink)

  // The limit may be between two patches, where the paper bends away from the line.
  expect_even(paper.print(ramp), paper.sag(patches) + 0.008)
}

// How a strip's inks are chosen: in equal steps, in steps that are finer at the dark end, or in
// steps that each stray by up to a quarter of their size.
type Spacing = equal | graded | ragged

// A strip that an artist might make. Each ink is printed one to three times, in any order.
fn shuffled_strip(inks: Size, spacing: Spacing, edit rng: random.Rng) -> List<Patch> {
  var chosen = List<u16>()
  for i in 0..inks {
    step = F64(i) / F64(inks - 1)
    ink = match spacing {
      :equal => step
      :graded => step.pow(1.5)
      :ragged => if 0 < i < inks - 1 {
        step + (rng.float() - 0.5) / F64(2 * (inks - 1))
      } else {
        step
      }
    }

    chosen.grow_by(1 + rng.below(3), u16((ink * 65535.0).to_int_clamped(0, 65535)))
  }

  rng.shuffle(edit chosen)
  column_of_patches(chosen)
}

// Returns how far the paper strays from straight lines between a strip's inks. The strip can't
// show that, so no library could correct it.
fn Paper.sag(self, patches: [Patch]) -> F64 {
  inks = patches.map(patch => patch.ink).sorted()
  var sag = 0.0
  for i in 1..inks.size {
    (low, high) = (inks[i - 1], inks[i])
    for ink in Int(low)..Int(high) by 64 {
      line = @tone(low) + (@tone(high) - @tone(low)) * F64(ink - low) / F64(high - low)
      sag = max(sag, (@tone(u16(ink)) - line).abs())
    }
  }

  sag
}

fn try_shuffled_strip(seed: u32, inks: Size, spacing: Spacing, is_deep: Bool) {
  var rng = random.new(seed)
  paper = Paper.random(edit rng)
  patches = shuffled_strip(inks, spacing, edit rng)
  wide = paper.scan_pixels(patches, edit rng)
  narrow = wide.map(tone => u8((Int(tone) + 128) / 257))
  pixels = if is_deep { Pixels.gray16(wide) } else { Pixels.gray8(narrow) }
  scan = column_scan(pixels, patches)

  var ramp = copy wide_ramp
  _ = make_negative16(scan, patches, edit ramp)
  print = paper.print(ramp)
  expect print[0] < 0.175 and print[255] > 0.875

  // Grain, streaks and an 8-bit scan's rounding may add 0.8% to what the strip can't show.
  expect_even(print, paper.sag(patches) + 0.008)
}

// With fewer inks, the steepest of these papers can rightly be refused for too few tones.
type InkCount = Int where 11 <= it <= 64

test "a ramp prints evenly from a strip with uneven steps and repeats, at either depth" (
  seed: u32,
  inks: InkCount,
  spacing: Spacing,
  is_deep: Bool,
) {
  set_time_limit(120s)
  try_shuffled_strip(seed, inks, spacing, is_deep)
}

test "a ramp prints evenly from a strip whose steps are finer than its grain" {
  try_shuffled_strip(1, 256, each(Spacing.all), each(true, false))
}
