import ./testing/old_reports { report_v2 }

test "whichever byte is changed or lost, a report is refused or reads as it did" {
  original = Report.decode(report_v2)
  for at in 0..report_v2.size {
    for replacement in ["", "0", "1", "7", "-", "e", " "] {
      found = Report.decode(concat([report_v2[..at], replacement, report_v2[at + 1..]])) catch _ {
        continue
      }

      expect found == original
    }
  }
}

test "a report that's cut short, or has lost its checksum, is refused" {
  for size in 0..report_v2.trim_end().size {
    expect Report.decode(report_v2[..size]) fails Damaged { .. }
  }

  units = json.parse(report_v2).at("units").json()
  expect Report.decode(`{"stet_version":2,"units":` + units + "}") fails Damaged { .. }
}

test "a report's spacing may change" {
  expect Report.decode(report_v2.replace("\n", each("\r\n", ""))) == Report.decode(report_v2)
}

test "a report reads back as it was saved" (report: Report) {
  expect Report.decode(report.encode()).encode() == report.encode()
}
