// A test spells out only the lines of a report that it's about. It then compares all the rest with
// a file in reports/, so that no other line can change unnoticed.
const whole_reports = embed "reports/"

pub fn whole_report(name: Str) -> Text {
  (_, bytes) = whole_reports.first_where(each => each.0 == "{name}.txt")
    else panic("there's no reports/{name}.txt")
  bytes.utf8_lossy()
}

// Returns the line for each weakened warp, without its reason.
pub fn changes_in(printed: Str) -> List<Text> {
  printed.lines().filter(line => line.starts_with("  line ")).map(line => "{line.trim()}")
}
