// Makes negatives for cyanotypes, from a scan of a printed test strip.

// A panic would end the artist's tool, so no input may cause one.
must not panic

import ./scan { Patch, Scan }

// Why a strip can't be used. A patch is named by its index in the caller's array.
pub type Refusal =
  | bad_scan_size    // The rows are longer than the stride, or don't all fit in the pixels.
  | bad_patch(Size)  // This patch is empty, or isn't wholly inside the scan.

// Returns the tone of each patch, from 0 for black to 65535 for white.
export fn measure(scan: Scan, patches: [Patch]) -> List<u16> fails Refusal {
  if not scan.has_all_its_rows() { fail :bad_scan_size }
  if patches.find_where(patch => not scan.contains(patch)) is some(index) { fail :bad_patch(index) }
  patches.map(patch => scan.tone_of(patch))
}
