// One subscriber's readings of one shot.
must only panic explicitly

import ./batch { Run }
import ./names { Names }
import ./reading { ShotNumber }
import ./request { Request }

pub type Bundle {
  pub readonly shot: ShotNumber,
  pub readonly runs: List<Frozen<Run>> = [],
  pub readonly missing: Names,  // the required instruments that haven't reported
  pub readonly deadline: MonotonicTime,
}
  // A bundle never mixes shots.
  claim every run in @runs {
    every placed in run.readings { placed.shot == @shot }
  }

// `heard_at` is when the shot's `begin` was heard.
pub fn Bundle.new(shot: ShotNumber, request: Request, heard_at: MonotonicTime) -> Bundle {
  Bundle { shot, missing: request.required, deadline: heard_at + request.wait }
}

// The bundle names exactly the required instruments that it has no reading from.
pub spec fn Bundle.names_missing(self, request: Request) -> Bool {
  every name: Text {
    @missing.has(name)
      == (request.required.has(name) and every run in @runs {
        every placed in run.readings { placed.reading.instrument != name }
      })
  }
}

pub fn Bundle.gather(edit self, request: ProofOnly<Request>, runs: [Frozen<Run>]) {
  proved require every run in runs {
    every placed in run.readings { placed.shot == @shot }
  }

  proved require @names_missing(request)
  claim @names_missing(request)
  claim @shot == old @shot and @deadline == old @deadline and @runs == old @runs + runs

  for run in runs {
    @missing.remove(run.instrument())
    @runs.push(run)
  }
}

pub spec fn Bundle.has_right_deadline(
  self,
  heard_at: SpecMap<ShotNumber, MonotonicTime>,
  request: Request,
) -> Bool {
  heard_at.get(@shot) is some(heard) and @deadline == heard + request.wait
}
