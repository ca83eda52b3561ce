// Records one visitor's tide.
import ./memory { Fragment, Origin, Recording }
import ./situation { Situation }
import ./view { View }

// A visitor who did fewer things than this would only teach copies to stand still.
const min_deeds = 8

pub type Recorder { pub readonly situation: Situation, fragments: List<Fragment> = [] }

pub fn Recorder.new(seen: View) -> Recorder { Recorder { situation: Situation {}.next(seen) } }

// Notes what the figure has just done. A refused action is noted as the rest that others saw.
pub fn Recorder.note(edit self, seen: View) {
  @fragments.push(Fragment { situation: @situation, action: seen.me.did })
  @situation = @situation.next(seen)
}

// The recording ends at the visitor's last deed, since they may have been gone after that.
pub fn Recorder.finish(self, take origin: Origin) -> Recording? {
  last = try @fragments.find_last_where(fragment => fragment.action is not :rest)
  if @fragments.count(fragment => fragment.action is not :rest) < min_deeds { return none }
  Recording { origin, fragments: @fragments[..last + 1] }
}
