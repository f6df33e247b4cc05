// Words a run's timelines for the tests, and picks lines out of them.
import ./brief
import ./line { Recording }
import ./link { Link }
import ./timeline
import ./wording

// This is what a reader is sent, after the line about the run.
pub fn plain_timeline(link: Link, recording: Recording) -> Text {
  entries = timeline.build(link, recording)
  entries.map(entry => wording.line_for(link, recording, entry)).join("")
    + wording.totals_line(entries)
}

pub fn brief_timeline(link: Link, recording: Recording) -> Text {
  plain = timeline.build(link, recording)
  brief.lines(link.terms, plain).map(line => line.text(plain, link, recording)).join("")
    + wording.totals_line(plain)
}

// The lines that have those words, without their margins.
pub fn lines_with(words: Str, text: Str) -> List<Text> {
  text.lines().filter(line => line.contains(words)).map(line => copy line.trim())
}

// The time, the verdict and the device of each disconnection.
pub fn disconnections_in(text: Str) -> List<Text> {
  lines_with("disconnects", text).map(line => copy line.cut_text(" disconnects").0)
}

// Each verdict, miss and undecided fault, by its label. Those are the labels in capitals.
pub fn outcomes_in(text: Str) -> List<Text> {
  text.lines().map(line => copy line.words().list()[1]).filter(word => word == word.upper_ascii())
}
