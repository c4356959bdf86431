// Ids and filings for the tests of plan.stet and audit.stet.
import ../ids { Owner }
import ../mail { Filing }

pub const ann = Owner("ann")
pub const inbox = ann.label_id("inbox")
pub const archive = ann.label_id("archive")

pub fn filed(labels: [Text], is_read: Bool = false, seconds: u8 = 0) -> Filing {
  Filing { labels: Set.of(labels), date: Moment.from_seconds(seconds), is_read }
}
