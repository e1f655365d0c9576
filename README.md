# rings

This Stet package simulates an invented processor, so that you can try placing a helper, such as a screen reader, between applications and the kernel in privilege. Your own program, the *host*, gives it assembly text or bytes to run, and gets back a result or the exact reason for a fault.

The processor divides memory into *segments*, each with a size limit and a ring. A *ring* is a level of privilege, and there are four. The kernel runs in ring 0, the innermost and most trusted, and apps run in ring 3, the outermost. Code can't use a more trusted ring's memory, unless a segment is declared open for it to read.

A *gate* is a declared entry point, and the only way to call into a more trusted ring. Such a call switches stacks, copies the arguments, and checks each address among them against the rights of the least trusted ring that has held it. So an address from an app reaches only the memory that the app could use itself, even in the kernel's hands.

## Running a program
In an empty folder, make a project and add this package to it. `PATH/TO/rings` is the folder that has this README.
```sh
stet new . tool empty
stet add PATH/TO/rings lab/rings
```
Replace src/main.stet with this host. In its program, an app tries to have the kernel read a secret for it:

```stet
import lab/rings

const source = """
  stack kernel_stack ring 0 limit 256
  stack app_stack ring 3 limit 256

  variables secret ring 0
    words 42

  gate peek(word: read 8) at kernel.peek callers 3

  code kernel ring 0
  peek:
    popa a0
    load64 r0, [a0]
    ret

  start app
  code app ring 3
    addr a0, secret
    pusha a0
    enter peek
    halt r0
  """

fn main() {
  program = rings.assemble(source, max_bytes: 1_000_000)
  var machine = rings.Machine.new(program)
  match machine.run(1000) {
    :halted(number) => Console.print("result: {number}")
    :faulted(fault) => Console.print(fault.describe(program))
    :out_of_steps => Console.print("still running after 1000 steps")
  }
}
```
Then run it:
```sh
stet run
```
```text
fault at app+16 in ring 3: argument 0: can't read 8 bytes at offset 0 of secret, as the address has only the rights of ring 3
```
The gate refused the call. Change `variables secret ring 0` to `ring 3`, and it prints `result: 42`.

[PROCESSOR.md](PROCESSOR.md) has the assembly language, the instructions, their encoding and the order of the checks. A `Program` is plain data, so you can also edit one, or skip the assembler and build one from your own bytes.

[demo/](demo/main.stet) is a larger example. It moves a screen reader from ring to ring, and has apps outlive one that crashes and one that hangs. In this package's folder, run it with `stet run demo/main.stet`.

### Reading a machine
`run(1000)` takes at most 1,000 steps, and each instruction is one. After `:out_of_steps`, another run carries on from there, so `run(1)` takes a single step. Between runs, a machine shows its `ring()`, `location()`, `number(register)`, `address(register)` and `bytes(segment)`. You can get a segment's number from `program.find_segment(name)`.

A fault has a `ring`, a `location` and a `reason`, which is a variant that you can match on.

### Feeding a machine
Before a run or between two, the host can write bytes at any offset in a `variables` or `stack` segment, of any ring. With this as the body of `main`, a program waits for a key press:

```stet
program = rings.assemble("""
  stack app_stack ring 3 limit 0
  variables key ring 0 readers 3
    zeros 1

  start app
  code app ring 3
    addr a0, key
  wait:
    load8 r0, [a0]
    beq r0, zero, wait
    halt r0
  """)

key = program.find_segment("key") else panic("it's declared above")
var machine = rings.Machine.new(program)
Console.print("{machine.run(1000)}")
machine.write(key, 0, "A")
Console.print("{machine.run(1000)}")
```
```text
out_of_steps
halted(65)
```
A write that's refused fails with a `BadWrite`, which is `:no_such_segment`, `:read_only` or `:outside_segment`. The host writes only numbers, so a stored address stops being one if any of its bytes is written. [PROCESSOR.md](PROCESSOR.md#writes-by-the-host) has the rules.

### Outliving a helper
To let an app outlive a helper, give the helper's gate a `budget` of steps, in assembly or on its `Gate`. A call through that gate is *contained*. If the helper faults, halts or uses up those steps, only the call fails. Its caller goes on with its registers as they were, and finds 1, 2 or 3 in `r15`, where a return leaves 0. [PROCESSOR.md](PROCESSOR.md#contained-calls) has the rules. With this as the body of `main`, a helper hangs, and the host reads its gate's failures:

```stet
program = rings.assemble("""
  stack helper_stack ring 2 limit 0
  stack app_stack ring 3 limit 0
  gate help() at helper callers 3 budget 100

  code helper ring 2
  spin:
    jump spin

  start app
  code app ring 3
    enter help
    halt r15
  """)

var machine = rings.Machine.new(program)
Console.print("{machine.run(1000)}")
if program.find_gate("help") is some(gate)
    and machine.failures(gate) is some(failures)
    and failures.latest is some(failure) {
  Console.print("{failures.count} so far, and the last {failure.describe(program)}")
}
```
```text
halted(3)
1 so far, and the last call through help failed: out of steps at helper+0 in ring 2
```
A failure has a `ring`, a `location` and a `cause`, which is `:faulted(reason)`, `:halted(result)` or `:out_of_steps`.

A failure restores the caller's registers, but not memory, so beware of two things:
- **A helper's budget can stop a service in the helper's own ring halfway,** however large the service's budget is, because the helper pays for those steps too. A service that moves money may then have added to one balance and not taken from the other, and only the helper's gate shows a failure. A helper's budget can't stop a service in a more trusted ring, so put one there if it has to finish.
- **A failure doesn't undo what a helper of any ring wrote to its caller's stack.** A helper in its caller's ring shares that stack, and one in a more trusted ring may write it too. `a0` to `a7` start out pointing at the top of the app's stack, so a helper that forgets to set one can overwrite what the app pushed, with no fault.

### Running a stranger's program
A few lines can ask for more memory than the host has, which would end the host, and a program may never halt. So set these limits for one that you don't trust:
- **Limit its segments.** Pass `max_bytes` to `assemble`, as the first example does, since without it their total size has no limit. `Machine.new` has none either, so if you're given a `Program` and not its source, add up its segments' limits yourself. A machine reserves that much, a quarter more to mark the words that hold addresses, and a decoded copy of its code that's somewhat larger than the code.
- **Limit its calls,** which `max_bytes` doesn't count, by setting `program.max_call_depth` before `Machine.new`. Each of the four rings may have that many under way. At the default of 65,536 they can take up to about 150 MB in one machine, as measured on x86-64 with every call contained, and a `Program` that you're given may ask for more. A machine keeps that memory until it's dropped. Each unit of depth allows about 2.3 KB, so a depth of 1,000 keeps calls under 3 MB.
- **Limit its time** by the steps that you pass to `run`. A gate call is one step but takes time for each parameter, so a gate can have at most 255. The assembler refuses one that has more, and `Machine.new` fails with the `BadProgram` `:too_many_parameters(name)`.

## Speed
Code is decoded once, and each address register keeps its segment's base and limits with the rights folded in, so an ordinary access never looks at the segment table. On one x86-64 core, [bench/](bench/main.stet) takes about 2 ns an instruction, with or without memory accesses, and about 50 ns for a trip to ring 0 and back with a checked buffer. A budget makes that trip about a third slower, since the caller's registers are saved. A step takes no longer when many calls cover it. A call through a gate of 255 checked parameters takes about 3 µs.

## What's proved
In short, less trusted code enters an inner ring only at a gate's entry, an address that's passed inward never gains its receiver's rights, and a gate call that's refused leaves both stacks and the ring unchanged. It's also proved that each access stays within its segment and its rights, that no contained call goes over its budget, and that `run` always ends. The assembler, most of the decoding, arithmetic and the wording of messages are [only tested](#whats-only-tested).

The full list follows. All of this holds for any program and any bytes, within the two limits under [Where the proofs stop](#where-the-proofs-stop). An address's *trust* is the least trusted ring that has held it, and gives its rights.

**Gates**
- The ring becomes more trusted only by an `enter`, which arrives at the entry of the gate that its bytes name.
- Unless a budget runs out before its `enter`, a gate call goes through if it passes every check that PROCESSOR.md lists, and only then. Those include each argument's kind, and that each address's trust allows it the declared length.
- A call that's refused reports the first check that failed, and leaves the whole machine unchanged. Any other instruction that faults changes nothing either. If the fault fails a contained call, that step changes only the record of failures.
- An inward call starts the inner stack with just the arguments, as they were pushed, and writes no other memory. So what earlier calls left in the rest of that stack is still there.
- A `ret` lands just after the latest `call` or `enter` that's still under way, and never goes inward. After a gate call, the caller has its own stack back, without the arguments.

**Call depth**
- A `call` is refused as too deep exactly when its own ring already has `max_call_depth` calls under way, and so is an `enter` that passes the earlier checks. An inner ring is entered with none of its own, however many calls led to it.

**Contained calls**
- A gate call is contained exactly if its gate has a budget. It starts with all of that budget. Until it returns or is dropped, it *covers* all code that runs in its entry's ring.
- Covered code never ends the run. But a more trusted ring that it calls still can, even by a fault that the helper brought about, as when it divides by a 0 that the helper passed.
- Each step of covered code is taken from the budget of every call that covers it, and from no other. No call goes over its budget, or pays for a more trusted ring's steps.
- If a call that covers the next instruction has no budget left, the oldest such call fails. Otherwise only a fault or a halt fails a call, and it fails the newest that covers it. A call fails only while its entry's ring is running.
- A failure takes two steps, and no budget. The first records it against that call's gate, and changes nothing else. The second drops the call and all that were made under it. The caller goes on after its `enter`, on its own stack without the arguments, with the status in `r15` and its other registers as they were. Memory doesn't change.
- A contained call's return sets `r15` to 0, and no other gate call's return changes a number.

**Addresses and memory**
- An address keeps its segment and offset, and gains no trust, when it's stored, loaded or passed through a gate in either direction. `lea` changes only its offset. No address register is ever trusted more than the running ring.
- A word holds an address only if one was stored or copied there, and neither a store nor the host has written over any part of it since.
- A load, store, push or pop succeeds exactly when it's aligned, inside its segment's limit and allowed to the address's trust, unless it would load a number as an address. A load gives the number in those bytes, and a store puts its number there and changes no others.
- The details that an address register keeps ready give the same answer as the segment table. Code and constants never change, so decoded code never goes stale.

**Writes by the host**
- A write is refused exactly when PROCESSOR.md says, for the first reason that applies, and then changes nothing.
- Otherwise `bytes(segment)` shows the new bytes, and every other byte of every segment is as it was. So are the registers, location, calls, budgets and failures.
- A word that a write touches holds no address afterward. Every other word holds the address that it did, if any, with the same trust.

**Secrets**
- If two machines differ only in what's in segments that a ring may not read, a run gives both the same outcome, registers, failures and readable memory, as long as no more trusted ring runs an instruction. What such a ring gives away is up to its code, and includes the status of a call to it. The tables of segments and gates aren't secret, and the proof says nothing of how long the host takes.
- In the same way, a ring can't tell that the host has written to a segment that it may not read.

**Starting and ending**
- `Machine.new` accepts exactly the programs that `is_valid` describes, in [processor/program.stet](processor/program.stet). The machine begins at the program's start, with its declared bytes, an empty stack and no address in memory.
- No machine has a gate of more than 255 parameters.
- `run` always ends. It never panics, and nor do `write` and `Machine.new`, short of running out of memory.

### Where the proofs stop
- They start from a `Program`, and speak of instructions once they're decoded. Of the decoding, they prove only that an `enter` gets the gate that its bytes name, and an `addr` the place.
- The rules for faults, returns, addresses and memory are proved for each instruction. That `run` leaves the registers, memory and location alone between instructions is only tested.

`stet prove --list-claims` lists the claims.

## What's only tested
Tests check the following, and no proof does:
- The rest of the decoding, and what's shown by the methods that a host reads a machine with.
- What arithmetic and `trust` compute, where jumps land, how far `sp` moves within a ring, and that an instruction leaves the other number registers alone.
- When an instruction faults, unless it's an access, a `call`, a gate call or a gate call's return, and which fault it reports, unless it's a `call` or a gate call.
- That a run changes nothing between its instructions, counts one step for each, and gives the same result however it's split up. Budgets rely on that count too.
- That an outer ring's depth changes nothing else that an inner ring does. tests/depth.tests runs random programs beside twins that have first nested some calls.
- The assembler, including `max_bytes`, its limit on parameters and that each instruction in `code` starts at a multiple of 8. Also which `BadProgram` is reported, and the wording of faults, failures and errors. The assembler and `describe` keep some run-time guards, which no proof covers.
- That steps stay quick under many calls, which test/deepest.stet tries with 65,536. That repeated failures take no more memory was measured by hand, and so was the memory of calls, which test/most_calls.stet fills.
- That a write takes no time for the size of its segment, which test/writes.stet tries with a million writes to 100 MB.

The first four are compared, step by step, with a plain model on 5,000 random programs, which reach every kind of fault, and on 3,000 more with budgets, whose calls fail in every way. In 2,000 runs, the host also makes random writes between the steps. The programs vary the order, number and `readers` of their segments, and have gates of up to seven parameters. tests/secrets.tests runs such programs beside twins with other secrets, and tests/attacks.tests has handwritten attacks.
