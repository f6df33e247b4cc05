// Sends a reader the timeline of the run so far, or tells it why not.
import cores
import runtime
import shared_state
import tasks
import server/listener
import server/slots
import ./bench { Shared, Stage }
import ./brief
import ./line { Recording }
import ./link { Link }
import ./talk { refuse }
import ./timeline { Entry }
import ./wording

// What a reader waits to have room for. A run with lines for most of its steps can take more.
const timeline_bytes_per_step = 400

// Lines are gathered by size and not by number, since a site's name can make one very long.
const timeline_batch_bytes = 32 << 10

// A timeline stays in memory until its reader has taken all of it, however slowly.
const max_timelines_at_once = 4

// How much of a shutdown a timeline may use. The rest is for telling its reader why it was cut
// short.
const timeline_time_in_shutdown = 2s

pub type Form = plain | brief

pub fn serve(edit connection: listener.Connection, link: Link, form: Form) {
  slots.run_when_free(
    "timeline",
    () => max_timelines_at_once,
    30s,
    () => send_timeline(edit connection, link, form),
  ) else fail listener.EndReason.full
}

// All that a reader is sent from. `joined` has the brief timeline's lines, if it asked for those.
data Snapshot {
  stage: Stage,
  recording: Frozen<Recording>,
  entries: Frozen<List<Entry>>,
  joined: Frozen<List<brief.Line>>?,
}

fn take_snapshot(link: Link, form: Form) -> Snapshot {
  (stage, recording) = shared_state.read(
    Shared,
    state => (state.stage(link.terms.samples), Frozen.of(state.recording())),
  )
  entries = cores.compute(() => Frozen.of(timeline.build(link, recording)))
    else fail listener.EndReason.full
  joined = if form is :brief { Frozen.of(brief.lines(link.terms, entries)) } else { none }
  Snapshot { stage, recording, entries, joined }
}

fn send_timeline(edit connection: listener.Connection, link: Link, form: Form) {
  connection.reserve_memory(
    shared_state.read(Shared, state => state.steps()) * timeline_bytes_per_step
  )

  // Everything large is made here, before the first line is sent. If memory runs out, that ends
  // just the isolated task, and the connection is still there to say so.
  snapshot = tasks.isolated(() => take_snapshot(link, form)) catch tasks.StopReport(report) {
    if report.reason is :panic | :cpu {
      return refuse(edit connection, "the timeline couldn't be built")
    }

    fail listener.EndReason.full
  }

  Snapshot { stage, recording, entries, joined } = snapshot
  connection.send(
    "run {stage}: {recording.size()} of {link.terms.samples} samples, threshold {link.terms.threshold} A\n"
  )
  match joined {
    none => send_lines(edit connection, entries, entry => wording.line_for(link, recording, entry))
    some(lines) => send_lines(edit connection, lines, line => line.text(entries, link, recording))
  }

  connection.send(wording.totals_line(entries))
}

fn send_lines<T>(edit connection: listener.Connection, lines: [T], text_of: fn(T) -> Text) {
  var batch = ""
  for line in lines {
    batch.add(text_of(line))
    if batch.size >= timeline_batch_bytes {
      connection.send(batch)
      batch.clear()
      if runtime.read(:since_sigterm_ms) is some(ms) and ms * 1ms >= timeline_time_in_shutdown {
        connection.mark_idle()  // Or the listener would reset it, with no goodbye.
        fail listener.EndReason.draining
      }
    }
  }

  connection.send(batch)
}
