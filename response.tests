// Readings at inks 0, 1000, 2000 and so on.
fn strip(tones: [u16]) -> List<Reading> {
  List.filled_by(tones.size, i => Reading { ink: u16(i * 1000), tone: tones[i] })
}

fn fitted(readings: [Reading]) -> List<u16> {
  pools = Response.fit(readings).pools
  readings.map(reading => {
    pool = pools.first_where(each => each.first_ink <= reading.ink <= each.last_ink)
    (pool else panic("a patch is in no pool")).tone()
  })
}

test "patches that are in order keep their tones" {
  expect fitted(strip([10, 20, 20, 90])) == [10, 20, 20, 90]
  expect fitted([]).is_empty()
}

test "patches in the wrong order share their mean" {
  expect fitted(strip([10, 50, 30, 90])) == [10, 40, 40, 90]
  expect fitted(strip([10, 50, 60, 10, 90])) == [10, 40, 40, 40, 90]
  expect fitted(strip([90, 60, 30])) == [60, 60, 60]
}

test "repeats of an ink are averaged before their order is judged" {
  readings = [
    Reading { ink: 1, tone: 10 },
    Reading { ink: 0, tone: 40 },
    Reading { ink: 1, tone: 90 },
  ]
  expect fitted(readings) == [50, 40, 50]
}

// There are few inks, so that they repeat, and tones that are both near each other and far apart.
data Sample { step: u8, coarse: u8, fine: u8 }
type Samples = List<Sample> where it.size <= 20

fn readings_of(samples: [Sample]) -> List<Reading> {
  samples.map(sample => Reading {
    ink: u16(sample.step % 12) * 5000,
    tone: u16(sample.coarse) * 256 + sample.fine,
  })
}

// The textbook formula for the least-squares fit, which pools nothing: the greatest, over each
// start, of the least mean of a run of inks from there that includes this one.
fn model_tone(readings: [Reading], ink: u16) -> Int {
  var greatest = 0
  for start in readings.filter(reading => reading.ink <= ink) {
    var least = 65535
    for end in readings.filter(reading => reading.ink >= ink) {
      run = readings.filter(reading => start.ink <= reading.ink <= end.ink)
      least = min(least, run.sum(reading => Int(reading.tone)) / run.size)
    }

    greatest = max(greatest, least)
  }

  greatest
}

test "the fit is the least-squares one, whatever order the patches come in" (samples: Samples) {
  readings = readings_of(samples)
  expect fitted(readings).map(tone => Int(tone))
    == readings.map(each => model_tone(readings, each.ink))
}

test "tones are distinct from 5 levels apart" {
  expect Response.fit(strip([0, 1284, 1285, 2569, 2570])).distinct_tones() == [0, 1285, 2570]
  expect Response.fit([]).distinct_tones().is_empty()
}

test "small steps add up to distinct tones" {
  gentle = strip(List.filled_by(51, i => u16(i * 257)))
  expect Response.fit(gentle).distinct_tones().size == 11
}

fn flat_indexes(readings: [Reading]) -> List<Int> {
  response = Response.fit(readings)
  range_of(readings.size).filter(i => response.is_flat(readings[i].ink))
}

fn range_of(size: Size) -> List<Int> { List.filled_by(size, i => i) }

test "a patch is flat if it's pooled with another ink, or looks like one" {
  expect flat_indexes(strip([0, 900, 9000, 22_000, 18_000, 30_000, 40_000, 40_000]))
    == [0, 1, 3, 4, 6, 7]
  expect flat_indexes(strip([0, 1285, 2570])).is_empty()
}

test "a repeat doesn't make a patch flat" {
  expect flat_indexes(strip([0, 9000]) + strip([0, 9000])).is_empty()
}

test "the flat patches are those that a comparison of every pair finds" (samples: Samples) {
  readings = readings_of(samples)
  tones = readings.map(each => model_tone(readings, each.ink))
  all = range_of(readings.size)
  expect flat_indexes(readings) == all.filter(
    i => all.any(j => readings[i].ink != readings[j].ink and (tones[i] - tones[j]).abs() < 5 * 257)
  )
}

fn usable(tones: [u16]) -> List<(u16, u16)> {
  Response.fit(strip(tones)).usable_points().map(point => (point.ink, point.tone))
}

test "a strip with no flat ends is all usable" {
  expect usable([0, 1285, 2570]) == [(0, 0), (1000, 1285), (2000, 2570)]
}

test "the usable range leaves out blocked shadows and blank highlights" {
  expect usable([5000, 5000, 6284, 20_000, 50_000, 50_100, 51_284])
    == [(2000, 6284), (3000, 20_000), (4000, 50_000)]
}

test "a pool at an end of the range counts from its inner edge" {
  expect usable([5200, 5100, 5000, 20_000, 50_200, 50_000])
    == [(2000, 5100), (3000, 20_000), (4000, 50_100)]
}

test "a pool inside the range stands at its mean ink" {
  expect usable([0, 22_000, 18_000, 50_000]) == [(0, 0), (1500, 20_000), (3000, 50_000)]
}

test "the usable range is the one that a comparison of every pair finds" (samples: Samples) {
  // These darken the start and lighten the end, so that most strips have a range.
  ends = [Reading { ink: 0, tone: 0 }, Reading { ink: 60_000, tone: 65_535 }]
  readings = readings_of(samples) + ends
  all = readings.map(each => Reading { ink: each.ink, tone: u16(model_tone(readings, each.ink)) })
  dark = all.filter(each => all.all(other => Int(each.tone) - other.tone < 5 * 257))
  light = all.filter(each => all.all(other => Int(other.tone) - each.tone < 5 * 257))
  if all.all(each => dark.has(each) or light.has(each)) { return }

  points = Response.fit(readings).usable_points()
  expect points.first() == dark.max_by(each => each.ink)
  expect points.last() == light.min_by(each => each.ink)
}

fn limited(max_ink: u16) -> List<(u16, u16)> {
  require max_ink > 0

  points_up_to(strip([100, 2099, 2099, 5000]), max_ink).map(point => (point.ink, point.tone))
}

test limited {
  1      => [(0, 100), (1, 101)]  // The line is at 101.999.
  1000   => [(0, 100), (1000, 2099)]
  1500   => [(0, 100), (1000, 2099), (1500, 2099)]
  2999   => [(0, 100), (1000, 2099), (2000, 2099), (2999, 4997)]
  3000   => [(0, 100), (1000, 2099), (2000, 2099), (3000, 5000)]
  65_535 => [(0, 100), (1000, 2099), (2000, 2099), (3000, 5000)]
}
