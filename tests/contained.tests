// Calls through gates that have budgets.
import rings { Address, Failure, Failures, Location, Outcome, Program, stack_register }
import ./helpers { Ran, Report, View, program_for, report_on, run_program }

// The program that each test starts from. `more` has any other declarations.
data Source {
  helper: Str,
  kernel: Str = "ret",
  app: Str = "mov r1, 5\npush r1\nenter g\nhalt r15",
  g_ending: Str = "budget 10",
  k_ending: Str = "callers 2",
  more: Str = "",
}

// The numbers of its segments.
const s2 = 1
const s3 = 2
const app = 4
const helper = 5

fn Source.program(self) -> Program {
  rings.assemble("""
    stack s0 ring 0 limit 256
    stack s2 ring 2 limit 256
    stack s3 ring 3 limit 256
    variables state ring 2
      words 0
    gate g(n) at helper callers 3 {@g_ending}
    gate k() at kernel {@k_ending}
    start app
    code app ring 3
    {@app}
    code helper ring 2
    {@helper}
    code kernel ring 0
    {@kernel}
    {@more}
    """)
}

fn Source.run(self, steps: Size = 10_000) -> Ran { run_program(@program(), steps) }

// All that a host can see, apart from the failures.
fn Ran.state(self) -> View { View { ..@view(), failures: [] } }

test "a contained call that returns passes its registers back, with 0 in r15" {
  source = Source { helper: "mov r15, 9\nmov r1, 6\nret", g_ending: "budget 3" }
  ran = source.run()
  expect ran.outcome == :halted(0) and ran.machine.number(1) == 6 and ran.failures() == []
  expect Source { ..source, g_ending: "" }.run().outcome == :halted(9)
}

test "a return from a call that isn't contained leaves r15 alone, even under one that is" {
  ran = Source { helper: "enter k\nmov r1, r15\nret", kernel: "mov r15, 9\nret" }.run()
  expect ran.outcome == :halted(0) and ran.machine.number(1) == 9
}

const crashing = "mov r1, 42\naddr a0, state\ndiv r1, r1, 0"

test "a fault fails the call, and the caller has its registers back" {
  ran = Source { helper: crashing }.run()
  top = Address { segment: s3, offset: 256, trust: 3 }
  expect ran.outcome == :halted(1) and ran.machine.number(1) == 5
  expect ran.machine.address(0) == top and ran.machine.address(stack_register) == top
  expect ran.failures()
    == ["1 call through g failed: fault at helper+16 in ring 2: division by zero"]
}

test "a host reads a failure as data" {
  machine = Source { helper: crashing }.run().machine
  location = Location { segment: helper, offset: 16 }
  latest = Failure { gate: 0, cause: :faulted(:divide_by_zero), ring: 2, location }
  expect machine.failures(0) == Failures { count: 1, latest }
  expect machine.failures(1) == Failures { count: 0, latest: none }
  expect machine.failures(each(-1, 2)) is none
}

test "without a budget, that fault ends the run" {
  ran = Source { helper: crashing, g_ending: "" }.run()
  expect ran.ending() == "fault at helper+16 in ring 2: division by zero" and ran.failures() == []
}

test "a halt fails the call, and memory keeps what the helper wrote" {
  ran = Source { helper: "addr a0, state\nstore64 r1, [a0]\nhalt r1" }.run()
  expect ran.outcome == :halted(2) and ran.words() == [5]
  expect ran.failures() == ["1 call through g failed: halted at helper+16 in ring 2 with result 5"]
}

test "a failure doesn't undo what a helper in another ring wrote to its caller's stack" {
  program = program_for("""
      mov r1, 42
      push r1
      enter help
      pop r0
      halt r0
    gate help() at helper callers 3 budget 10
    code helper ring 2
      store64 zero, [a0 - 8]
      div r1, r1, 0
    """)

  failure = "1 call through help failed: fault at helper+8 in ring 2: division by zero"
  expect report_on(program) == Report { ending: "halted(0)", failures: [failure] }
}

test "a call doesn't cover a more trusted ring" {
  ran = Source { helper: "enter k\nret", kernel: "div r1, r1, 0" }.run()
  expect ran.ending() == "fault at kernel+0 in ring 0: division by zero" and ran.failures() == []
  expect Source { helper: "enter k\nret", kernel: "halt r1" }.run().outcome == :halted(5)
}

test "a refused gate call in covered code is recorded before anything changes" {
  source = Source { helper: "enter k\nret", k_ending: "callers 1" }
  expect source.run(4).state() == source.run(3).state() and source.run(3).failures() == []
  expect source.run(4).failures()
    == ["1 call through g failed: fault at helper+0 in ring 2: gate k is closed to this ring"]
  expect source.run().outcome == :halted(1)
}

test "the refusal of a contained call is its caller's own fault" {
  ran = Source { helper: "enter k\nret", app: "mov r1, 5\nenter g\nhalt r15" }.run()
  expect ran.ending() == "fault at app+8 in ring 3: the stack has fewer words than the gate takes"
  expect ran.failures() == []
}

test "a failure drops the calls made under it, and keeps those that led to it" {
  ran = Source {
    app: "call ask\nhalt r15\nask: push r1\nenter g\nret",
    helper: "call deeper\ndeeper: enter h",
    more: "gate h() at other callers 2\ncode other ring 2\ncall last\nlast: halt zero",
  }.run()

  expect ran.outcome == :halted(2)
  expect ran.machine.location() == Location { segment: app, offset: 8 }
  expect ran.failures() == ["1 call through g failed: halted at other+8 in ring 2 with result 0"]
}

test "a fault fails only the newest call that covers it, even within a ring" {
  ran = Source {
    helper: "push r1\nenter h\nmov r1, r15\nlea a1, [sp]\nret",
    more: "gate h(n) at other callers 2 budget 5\ncode other ring 2\nreserve 64",
  }.run()

  expect ran.outcome == :halted(0) and ran.machine.number(1) == 1
  expect ran.machine.address(1) == Address { segment: s2, offset: 248, trust: 3 }
  expect ran.failures()
    == ["1 call through h failed: fault at other+8 in ring 2: this is past the end of the code"]
}

test "a call's final ret needs a step of its budget, and its enter doesn't" {
  (budget, offset) = each((2, 16), (0, 0))
  ran = Source { helper: "mov r15, 9\nmov r1, 6\nret", g_ending: "budget {budget}" }.run()
  expect ran.outcome == :halted(3) and ran.machine.number(1) == 5
  expect ran.failures() == ["1 call through g failed: out of steps at helper+{offset} in ring 2"]
}

test "a budget that's used up comes before a fault or a halt" {
  ran = Source {
    helper: "mov r1, 6\n{each("div r1, r1, 0", "halt r1", "")}",
    g_ending: "budget 1",
  }.run()

  expect ran.outcome == :halted(3)
  expect ran.failures() == ["1 call through g failed: out of steps at helper+8 in ring 2"]
}

const spinning = "spin: jump spin"

test "a failure takes two steps, and a host can look between them" {
  source = Source { helper: spinning }
  var stepped = source.run(0)
  for _ in 0..13 { expect stepped.machine.run(1) == :out_of_steps }
  expect stepped.machine.location() == Location { segment: helper, offset: 0 }
  expect stepped.machine.ring() == 2 and stepped.failures() == []

  before = stepped.state()
  expect stepped.machine.run(0) == :out_of_steps and stepped.failures() == []
  expect stepped.machine.run(1) == :out_of_steps and stepped.state() == before
  expect stepped.failures() == ["1 call through g failed: out of steps at helper+0 in ring 2"]

  expect stepped.machine.run(0) == :out_of_steps and stepped.state() == before
  expect stepped.machine.run(1) == :out_of_steps and stepped.machine.ring() == 3
  expect stepped.machine.location() == Location { segment: app, offset: 24 }
  expect stepped.machine.run(1) == :halted(3)
  expect source.run(16).outcome == :halted(3) and source.run(16).machine == stepped.machine
  expect source.run(15).outcome == :out_of_steps
}

const slow_kernel = """
    mov r2, 1000
  again:
    sub r2, r2, 1
    bne r2, zero, again
    addr a0, state
    store64 r1, [a0]
    ret
  """

test "a more trusted ring takes nothing from a budget, and isn't cut short" {
  source = Source { helper: "enter k\nret", kernel: slow_kernel, g_ending: "budget 2" }
  expect source.run().outcome == :halted(0) and source.run().failures() == []

  ran = Source { ..source, g_ending: "budget 1" }.run()
  expect ran.outcome == :halted(3) and ran.words() == [5]
  expect ran.failures() == ["1 call through g failed: out of steps at helper+8 in ring 2"]
}

test "nor does it when it has a budget of its own, and uses that up" {
  ran = Source {
    helper: "enter k\nmov r1, r15\nret",
    kernel: spinning,
    g_ending: "budget 3",
    k_ending: "callers 2 budget 500",
  }.run()

  expect ran.outcome == :halted(0) and ran.machine.number(1) == 3
  expect ran.failures() == ["1 call through k failed: out of steps at kernel+0 in ring 0"]
}

// The result, r1 and the failures, when g has a budget of 10 and calls h, which hangs.
fn with_inner_budget(budget: Int) -> (Outcome, Int, List<Text>) {
  ran = Source {
    helper: "enter h\nmov r1, r15\nret",
    more: "gate h() at other callers 2 budget {budget}\ncode other ring 2\n{spinning}",
  }.run()

  (ran.outcome, ran.machine.number(1), ran.failures())
}

test "a step is taken from every budget that covers it, and the oldest that's used up fails" {
  inner = "1 call through h failed: out of steps at other+0 in ring 2"
  expect with_inner_budget(7) == (:halted(0), 3, [inner])
  expect with_inner_budget(8)
    == (:halted(3), 5, ["1 call through g failed: out of steps at helper+16 in ring 2", inner])
  expect with_inner_budget(each(9, 10, 0xffff_ffff))
    == (:halted(3), 5, ["1 call through g failed: out of steps at other+0 in ring 2"])
}

// A helper in ring 2 has a service move 10 between two balances.
fn with_service_in(ring: Int) -> Program {
  program_for("""
      enter help
      halt r15
    variables balances ring 2
      words 0, 100
    gate help() at helper callers 3 budget 5
    gate move() at service callers 2 budget 100
    code helper ring 2
      enter move
      ret
    code service ring {ring}
      addr a0, balances
      mov r1, 10
      mov r2, 90
      store64 r1, [a0]
      store64 r2, [a0 + 8]
      ret
    """)
}

test "a helper's budget can stop a service halfway, but only in the helper's own ring" {
  failure = "1 call through help failed: out of steps at service+32 in ring 2"
  expect report_on(with_service_in(2))
    == Report { ending: "halted(3)", words: [10, 100], failures: [failure] }
  expect report_on(with_service_in(1)) == Report { ending: "halted(0)", words: [10, 90] }
}

test "each call has the gate's whole budget" {
  ran = Source {
    app: "push r1\nenter g\npush r1\nenter g\nhalt r15",
    helper: "mov r1, 6\nret",
    g_ending: "budget {each(2, 0xffff_ffff)}",
  }.run()

  expect ran.outcome == :halted(0) and ran.failures() == []
}

test "a million failures use up no depth and no stack" {
  ran = Source {
    helper: "div r1, r1, 0",
    app: """
        mov r2, 1000000
      again:
        push r1
        enter g
        add r3, r3, r15
        sub r2, r2, 1
        bne r2, zero, again
        halt r3
      """,
  }.run(10_000_000)

  expect ran.outcome == :halted(1_000_000)
  expect ran.failures()
    == ["1000000 call through g failed: fault at helper+0 in ring 2: division by zero"]
}
