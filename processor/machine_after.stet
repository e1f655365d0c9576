// A claim can't call a function that edits its argument, so each `after_` function here calls the
// real one on a copy. To a proof, an optional result is none if the host runs out of memory.

part of machine

data Finish { machine: Machine, outcome: Outcome }

fn Machine.after_run(self, steps: Size) -> Finish {
  var machine = copy self
  outcome = machine.run(steps)
  Finish { machine, outcome }
}

// A machine partway through a run. It has an outcome if the run is over.
data Stage { machine: Machine, steps_left: Size, outcome: Outcome? }

spec fn Machine.after_running(self, steps: Size) -> Stage? {
  decreases steps

  stage = try @after_stage(steps)
  if stage.outcome is none and stage.steps_left < steps {
    stage.machine.after_running(stage.steps_left)
  } else {
    stage
  }
}

fn Machine.after_stage(self, steps: Size) -> Stage? {
  var machine = copy self, steps_left = steps
  outcome = machine.run_stage(edit steps_left)
  Stage { machine, steps_left, outcome }
}

fn Machine.after_segment(self, steps: Size) -> Stage? {
  proved require @is_ready()

  var machine = copy self, steps_left = steps
  outcome = machine.run_segment(edit steps_left)
  Stage { machine, steps_left, outcome }
}

// A machine whose core has stopped, and why.
data Stop { machine: Machine, ending: Ending }

fn Machine.after_core(self, steps: Size) -> Stop? {
  var machine = copy self, steps_left = steps
  ending = machine.run_core(edit steps_left)
  Stop { machine, ending }
}

// A machine after a gate call or a return, and why that was refused if it was.
data Call { machine: Machine, reason: Reason? }

fn Machine.after_entering(self, number: u32) -> Call? {
  proved require @next_instruction() is some(:enter(named)) and named == number

  var machine = copy self
  machine.enter(number) catch reason { return Call { machine, reason } }
  Call { machine, reason: none }
}

fn Machine.after_leaving(self) -> Call? {
  proved require @is_ready() and @is_back_at_gate()

  var machine = copy self
  machine.leave() catch reason { return Call { machine, reason } }
  Call { machine, reason: none }
}

fn Machine.after_write(self, segment: Int, offset: Int, bytes: [u8]) -> Machine fails BadWrite {
  var machine = copy self
  machine.write(segment, offset, bytes)
  machine
}
