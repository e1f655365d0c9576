// Each ring has the whole of `max_call_depth` to itself.
import random
import rings { Machine, Program }
import ./generator { max_steps, random_program, under_calls }
import ./helpers { Report, program_for, report_on, run_program, view_of }

fn too_deep(place: Str, depth: Int) -> Text {
  "fault at {place}: calls would nest deeper than the max_call_depth of {depth}"
}

const sum_to_five = """
    mov r1, 5
    call sum
    halt r0
  sum:
    beq r1, zero, done
    push r1
    sub r1, r1, 1
    call sum
    pop r1
    add r0, r0, r1
  done:
    ret
  """

test "calls nest as deep as the program allows" {
  program = program_for(sum_to_five)
  expect run_program(Program { ..program, max_call_depth: 6 }, 99).outcome == :halted(15)
  expect run_program(Program { ..program, max_call_depth: 5 }, 99).ending()
    == too_deep("app+48 in ring 3", 5)
}

test "a helper that recurses without end fails, and the kernel that it calls doesn't" {
  program = program_for("""
      enter help
      halt r15
    gate help() at helper callers 3 budget 1000000
    code helper ring 2
    again: enter log
      call again
    gate log() at kernel callers 2
    code kernel ring 0
      call done
    done: ret
    """)

  failure = "1 call through help failed: {too_deep("helper+0 in ring 2", 65_536)}"
  expect report_on(program) == Report { ending: "halted(1)", failures: [failure] }
}

// The app nests this many calls, and then has the kernel move 10 between two balances.
fn moving_under(calls: Int) -> Program {
  program_for("""
      mov r1, {calls}
    down: beq r1, zero, go
      sub r1, r1, 1
      call down
    go: enter move
      halt r15
    variables balances ring 0
      words 0, 100
    gate move() at kernel callers 3 budget 100
    code kernel ring 0
      addr a0, balances
      mov r2, 10
      store64 r2, [a0]
      call take
      ret
    take: mov r2, 90
      store64 r2, [a0 + 8]
      ret
    """)
}

test "an app's deep calls can't stop a kernel's routine halfway" {
  expect report_on(moving_under(each(0, 65_535))) == Report { ending: "halted(0)", words: [10, 90] }
  expect report_on(moving_under(65_536))
    == Report { ending: too_deep("app+32 in ring 3", 65_536), words: [0, 100] }
}

test "a gate call counts against the ring that makes it, and not the one that it enters" {
  var program = program_for("""
      call next
    next: enter help
    gate help() at helper callers 3
    code helper ring 2
      call next
    next: enter drive
    gate drive() at driver callers 2
    code driver ring 1
      call next
    next: enter count
    gate count() at kernel callers 1
    code kernel ring 0
    again: add r0, r0, 1
      call again
    """)

  (depth, place, count) =
    each((2, "kernel+8 in ring 0", 3), (1, "app+8 in ring 3", 0), (0, "app+0 in ring 3", 0))
  program.max_call_depth = depth
  ran = run_program(program, 99)
  expect ran.ending() == too_deep(place, depth) and ran.machine.number(0) == count
}

test "dropped calls no longer count, and a helper in its caller's ring shares that ring's depth" {
  (ring, count): (Int, u64) = each((2, 8), (3, 6))
  program = program_for("""
      enter help
      enter help
      halt r15
    variables count ring 3
      words 0
    gate help() at helper callers 3 budget 1000
    code helper ring {ring}
    again: addr a0, count
      load64 r0, [a0]
      add r0, r0, 1
      store64 r0, [a0]
      call again
    """)

  failure = "2 call through help failed: {too_deep("helper+32 in ring {ring}", 3)}"
  expect report_on(Program { ..program, max_call_depth: 3 })
    == Report { ending: "halted(1)", words: [count], failures: [failure] }
}

// Steps a random program beside a twin whose outermost ring has first nested some calls. Only a
// step of that ring may tell them apart. Returns whether an inner ring used up its own depth.
fn compare_with_nested(seed: u64, has_budgets: Bool) -> Bool {
  var program = random_program(seed, has_budgets), rng = random.new(~seed)
  program.max_call_depth = rng.between(2, 4)
  count = rng.between(1, program.max_call_depth - 1)
  nested = under_calls(edit rng, program, count)
  var machine = Machine(Program { ..nested, start: program.start }), twin = Machine(nested)
  expect twin.run(count) == :out_of_steps and view_of(twin, nested) == view_of(machine, nested)

  outermost = machine.ring()
  for _ in 0..max_steps {
    is_inner = machine.ring() < outermost
    outcome = machine.run(1)
    is_same = twin.run(1) == outcome and view_of(twin, nested) == view_of(machine, nested)
    expect is_same or not is_inner
    if not is_same or outcome is not :out_of_steps {
      return is_inner and outcome is :faulted(fault) and fault.reason is :calls_too_deep
    }
  }

  false
}

test "an inner ring does the same however deeply an outer one has nested its calls" (seed: u64) {
  _ = compare_with_nested(seed, has_budgets: each(false, true))
}

test "that holds in programs whose inner rings use up their own depth" {
  set_time_limit(120s)
  var used_up = 0
  for seed in 0..2000 {
    if compare_with_nested(u64(seed), has_budgets: seed % 2 == 0) { used_up += 1 }
  }

  expect used_up >= 20
}
