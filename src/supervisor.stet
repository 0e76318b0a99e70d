// Runs a sweep with what it needs around it: the signals that halt or resume it, the thread that
// rescues it, and the relay of its runs' standard error.
import sockets
import unix { SignalKind }
import ./plan { Run }
import ./recorder { Recorder }
import ./relay { Relay }
import ./rescue
import ./simulators { Simulator }
import ./sweep { Limits, Sweep, Work }

// How long the simulators have to die after a signal, before the sweep ends without its table.
const stop_grace = 15s

// Code that runs beside another thread can't change what it captures, so it collects the recorder.
// The prover can't follow it through the port, so each step claims to pass it on unchanged.
locked port Handover = Parcel { collect }

type Parcel { keeper: Recorder? }

fn Parcel.new(take keeper: Recorder) -> Parcel {
  claim result.keeper is some(packed) and identical(packed, old keeper)

  Parcel { keeper }
}

fn Parcel.collect(edit self) -> Recorder {
  claim old @keeper is some(packed) and identical(result, packed)

  @keeper.take() else panic("there's one sweep")
}

// What `main` needs to know of a sweep. `sweep.run`'s claims don't reach it from another task.
spec fn answers(swept: Sweep, work: Work) -> Bool {
  sweep.keeps_reused(swept.outcomes, work.reused)
    and if swept.halt is none {
      every run: Run { swept.outcomes.has(run) == work.plan.has(run) }
    }
}

// Also returns the signal that the program should end by, if one came.
pub fn run_sweep(
  simulator: Simulator,
  work: Work,
  limits: Limits,
  take keeper: Recorder,
) -> (Sweep, SignalKind?) {
  claim any sweep.run(_, given, _, _, _) returned swept {
    identical(result.0, swept) and identical(given, work)
  }

  claim any run_relayed returned swept { identical(result.0, swept) and answers(swept, work) }

  claim Parcel.new called
  claim before Parcel.new(packed) { identical(packed, old keeper) }

  with Handover = Parcel.new(keeper) {
    sockets.until_signal([:int, :term, :hup], stop_grace, () => {
      sockets.receive_signals([:cont], resumes => rescue.during(() => {
        run_relayed(simulator, work, limits, resumes)
      }))
    })
  }
}

fn run_relayed(
  simulator: Simulator,
  work: Work,
  limits: Limits,
  resumes: sockets.SignalQueue,
) -> Sweep {
  claim answers(result, work)
  claim before sweep.run(_, _, _, _, given) {
    any Handover.collect returned collected { identical(given, collected) }
  }

  var keeper = Handover.collect()
  with Relay = relay.Pipes.new() {
    relay.during(() => sweep.run(simulator, work, limits, resumes, edit keeper))
  }
}
