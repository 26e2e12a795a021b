// Reports that earlier builds saved. Don't write them again: if a build can't resume them, it can't
// resume its users' reports.

// Both have two intervals of T1 at rated load.
pub const report_v1: [u8] = embed "../../testdata/report-v1.json"
pub const report_v2: [u8] = embed "../../testdata/report-v2.json"

// A's total counts an ambient of 999, and AA is a mistyped name.
pub const report_with_999: [u8] = embed "../../testdata/report-with-999.json"

// A is called complete, with just one row.
pub const report_with_lone_row: [u8] = embed "../../testdata/report-with-lone-row.json"

// A's readings and Z's constants have minus zeros, and so they have legacy checksums.
pub const report_with_minus_zero: [u8] = embed "../../testdata/report-with-minus-zero.json"

// The same, except that A's only minus zero is its first ambient.
pub const report_with_minus_zero_ambient: [u8] =
  embed "../../testdata/report-with-minus-zero-ambient.json"
