// Counts the rows for the summary.
import ./judge { Verdict }
import ./tag { Tag }

pub data Counts { coded: Int = 0, unsettled: Int = 0, headings: Int = 0 }

pub fn Counts.add(edit self, verdict: Verdict, given: Tag) {
  if verdict is :heading(_) {
    @headings += 1
  } else if given.code.is_empty() {
    @unsettled += 1
  } else {
    @coded += 1
  }
}
