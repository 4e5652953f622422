// Which sounds a shift makes, found by comparing one frame with the next.
import ../rules/grip { Struggle }
import ../rules/shift { Shift }

pub type Sound = wingbeat | stoop | splash | grab | thrash | call | homecoming

// The parts of a shift that can be heard.
pub type Beat {
  wingbeats: F64,
  is_beating: Bool,
  is_stooping: Bool,
  newest_splash: F64,
  struggle: Struggle?,
  calls: F64,
  is_home: Bool,
}

pub fn Beat.new(shift: Shift) -> Beat {
  Beat {
    wingbeats: shift.bird.wingbeats.floor(),
    is_beating: shift.bird.posture.effort > 0.8,
    is_stooping: shift.bird.motion == :stooping,
    newest_splash: shift.lake.splashes.last()?.radius else F64.infinity(),
    struggle: shift.struggle(),
    calls: if shift.nest.is_restless() { (shift.seconds() / 2.5).floor() } else { 0.0 },
    is_home: shift.is_over and shift.nest.young > 0,
  }
}

pub fn sounds_between(before: Beat, after: Beat) -> List<Sound> {
  Sound.all.filter(sound => match sound {
    :wingbeat => after.is_beating and after.wingbeats > before.wingbeats
    :stoop => after.is_stooping and not before.is_stooping
    :splash => after.newest_splash < before.newest_splash
    :grab => after.struggle is not none and before.struggle is none
    :thrash => after.struggle == Struggle.tensing and before.struggle != Struggle.tensing
    :call => after.calls > before.calls
    :homecoming => after.is_home and not before.is_home
  })
}
