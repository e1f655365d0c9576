# rings

An invented processor with segments, four privilege rings and call gates, as a Stet package. Use it to try placing a helper, such as a screen reader, between applications (ring 3) and the kernel (ring 0).

A call through a gate switches stacks, copies the arguments, and checks each address among them against the rights of the ring that it first came from. A run ends with a result or an exact fault.

## Using it
Add the package with `stet add PATH/TO/rings lab/rings`. Here an app tries to have the kernel read a secret for it:

```stet
import lab/rings

const source = """
  stack kernel_stack ring 0 limit 256
  stack app_stack ring 3 limit 256

  variables secret ring 0
    words 42

  gate peek(word: read 8) at kernel.peek callers 3

  code kernel ring 0
  peek:
    popa a0
    load64 r0, [a0]
    ret

  start app
  code app ring 3
    addr a0, secret
    pusha a0
    enter peek
    halt r0
  """

fn main() {
  program = rings.assemble(source)
  var machine = rings.Machine.new(program)
  match machine.run(1000) {
    :halted(number) => Console.print("result: {number}")
    :faulted(fault) => Console.print(fault.describe(program))
    :out_of_steps => Console.print("still running after 1000 steps")
  }
}
```
```text
fault at app+16 in ring 3: argument 0: can't read 8 bytes at offset 0 of secret, as the address has only the rights of ring 3
```
Move `secret` to ring 3, and it prints `result: 42`.

- A `Program` is plain data. You can edit one, or skip the assembler and build one from your own bytes.
- `fault.reason` is a variant that you can match on.
- Between runs, a machine shows its `ring()`, `location()`, `number(register)`, `address(register)` and `bytes(segment)`. `run(1)` takes a single step.
- [PROCESSOR.md](PROCESSOR.md) has the instructions, their encoding, the order of the checks and the assembly language.
- [demo/](demo/main.stet) moves a screen reader from ring to ring: `stet build demo/main.stet -o tmp/demo && tmp/demo`.

## Speed
Code is decoded once, and each address register keeps its segment's base and limits with the rights folded in, so an ordinary access never looks at the segment table. On one x86-64 core, [bench/](bench/main.stet) takes about 2 ns an instruction, with or without memory accesses, and about 50 ns for a trip to ring 0 and back with a checked buffer.

## What's proved
For any program and any bytes:
- The ring becomes more trusted only by arriving at the entry of a gate that's open to the caller. No return goes inward.
- An address gains no trust when it's passed through a gate, moved, stored or loaded, and no address register is ever trusted more than the running ring.
- A load, store, push or pop succeeds only inside its segment's limit, and only if the segment allows it to the address's trust. It changes no other bytes.
- The only memory that a gate call writes is the stack that it switches to.
- A gate call that fails any check leaves the whole machine unchanged, and so does any other instruction that faults.
- The details that an address register keeps ready give the same answer as the segment table.
- `run` always ends, and never panics, short of running out of memory.

## What's only tested
- What instructions compute, where jumps and returns land, that fair programs aren't refused, and which fault is reported.
- The gate's early check of its arguments. Each later access through one is covered by the proofs above.
- That an address keeps its segment and offset as it's copied, and that no number can be loaded as an address.
- The assembler, and which programs `Machine.new` accepts.

The first three are compared, step by step, with a plain model on thousands of random programs that reach every kind of fault. tests/attacks.tests has handwritten attacks.
