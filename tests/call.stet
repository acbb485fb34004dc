// A call to retouch, as a test writes it. It names the numbers that matter, and omits the rest.
//
//     Call { scan: soft_rim, width: 13, radius: 3, margin: 2 }.retouch()

import glassplate { Retouched, retouch, retouch_into }
import ./plain

pub data Call {
  scan: [u8],
  width: Int,
  height: Int = 1,
  radius: Int = 1,
  dark: Int = 20,
  light: Int = 20,
  margin: Int = 0,
  mask: [u8]? = none,
  limit: Int? = none,
}

pub fn Call.retouch(self) -> Retouched {
  retouch(@scan, @width, @height, @radius, @dark, @light, @margin, @mask, @limit)
}

pub fn Call.retouch_into(self, edit out: [u8], edit record: [u8]) -> Size {
  Call { scan, width, height, radius, dark, light, margin, mask, limit } = self
  retouch_into(scan, width, height, radius, dark, light, margin, edit out, edit record, mask, limit)
}

// Passes `same`, which is a copy of the scan, as both the scan and the output.
pub fn Call.retouch_as_output(self, edit same: List<u8>, edit other: [u8]) -> Size {
  require same == @scan

  Call { width, height, radius, dark, light, margin, mask, limit, .. } = self
  retouch_into(same, width, height, radius, dark, light, margin, edit same, edit other, mask, limit)
}

// Passes it as both the scan and the record.
pub fn Call.retouch_as_record(self, edit same: List<u8>, edit other: [u8]) -> Size {
  require same == @scan

  Call { width, height, radius, dark, light, margin, mask, limit, .. } = self
  retouch_into(same, width, height, radius, dark, light, margin, edit other, edit same, mask, limit)
}

// What the plain retouching gives, with no limit.
pub fn Call.expected(self) -> Retouched {
  @expected_from(plain.slid_medians(@scan, @width, @height, @radius))
}

// The same, from medians that the test already has.
pub fn Call.expected_from(self, medians: [u8]) -> Retouched {
  pixels = plain.retouched(@scan, medians, @width, @dark, @light, @margin, @mask)
  record = plain.record(@scan, pixels)
  count = record.count(mark => mark == 255)
  Retouched { pixels, record, count }
}
