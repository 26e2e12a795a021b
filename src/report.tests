const saved: [u8] = embed "../testdata/report-v2.json"

test "whichever byte is changed or lost, a report is refused or reads as it did" {
  original = Report.decode(saved)
  for at in 0..saved.size {
    for replacement in ["", "0", "1", "7", "-", "e", " "] {
      found = Report.decode(concat([saved[..at], replacement, saved[at + 1..]])) catch _ {
        continue
      }

      expect found == original
    }
  }
}

test "a report that's cut short, or has lost its checksum, is refused" {
  for size in 0..saved.trim_end().size { expect Report.decode(saved[..size]) fails Damaged { .. } }
  units = json.parse(saved).at("units").json()
  expect Report.decode(`{"stet_version":2,"units":` + units + "}") fails Damaged { .. }
}

test "a report's spacing may change" {
  expect Report.decode(saved.replace("\n", each("\r\n", ""))) == Report.decode(saved)
}

test "a report reads back as it was saved" (report: Report) {
  expect Report.decode(report.encode()).encode() == report.encode()
}
