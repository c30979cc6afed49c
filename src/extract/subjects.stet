// Chooses the frame that `extract` explains, and finds any slower one that it has to pass over.
import ../delays { Delay }
import ../events { FrameNumber }
import ../frames { Frame }
import ../rules/warning_rules { is_shown_by_events }
import ../traces { Trace }
import ../warnings/lower_bounds { LowerBound }

// What an extract explains: one task that draws a frame, or the delay of all of a frame's stages.
pub type Subject = frame(Frame) | delay(Delay)

pub fn Subject.stages(self) -> List<Frame> {
  match self {
    :frame(frame) => [frame]
    :delay(delay) => delay.stages
  }
}

// An incomplete frame or delay has no duration.
fn Subject.duration(self) -> Int? {
  match self {
    :frame(frame) => frame.task.duration()
    :delay(delay) => (try delay.span).duration()
  }
}

// `slower` is an incomplete frame that's known to have taken longer than the subject.
pub data Choice { subject: Subject, slower: LowerBound? = none }

pub type NoSubject = no_such_frame(FrameNumber) | no_complete_frame

type Candidates = frames(List<Frame>) | delays(List<Delay>)

// Takes the frame that has this number, or with no number the slowest complete one.
pub fn choose(trace: Trace, loops: Set<Text>, number: FrameNumber?, is_by_delay: Bool) -> Choice {
  claim if succeeds { frames.are_stages_in(result.subject.stages(), trace) }
  claim if succeeds and result.slower is some(bound) {
    is_shown_by_events(trace, bound.number, bound.duration)
  }

  candidates: Candidates = if is_by_delay {
    :delays(delays.find_all(trace, loops))
  } else {
    :frames(frames.find_all(trace))
  }

  // Nothing is passed over when the user names the frame.
  if number is some(wanted) {
    return Choice {
      subject: candidates.with_number(wanted) else fail NoSubject.no_such_frame(wanted),
    }
  }

  subject = candidates.slowest() else fail NoSubject.no_complete_frame
  duration = subject.duration() else panic("the slowest is complete")
  Choice {
    subject,
    slower: lower_bounds.highest_over(duration, candidates.incomplete_stages(), trace),
  }
}

fn Candidates.with_number(self, number: FrameNumber) -> Subject? {
  match self {
    :frames(all) => :frame(try frames.with_number(all, number))
    :delays(all) => :delay(try delays.with_number(all, number))
  }
}

fn Candidates.slowest(self) -> Subject? {
  match self {
    :frames(all) => :frame(try frames.slowest(all))
    :delays(all) => :delay(try delays.longest(all))
  }
}

// These can't be ranked, since they or their delays have no duration.
fn Candidates.incomplete_stages(self) -> List<Frame> {
  match self {
    :frames(all) => all.filter(frame => frame.task.ending is none)
    :delays(all) => all.filter(delay => delay.span is none).flat_map(delay => delay.stages)
  }
}
