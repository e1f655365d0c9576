# Notes

## Open questions
SPEC.md leaves these open. Each has the answer that the package gives today.
- **May an inner ring call outward?** No, that's a fault. The return from such a call would enter the inner ring somewhere other than a gate's entry.
- **Can a kernel handle a fault, or change segments and gates as it runs?** No. A fault goes to the program that imports the package, and the tables are fixed once a machine is made.
- **Who may halt?** Any ring, since that's how a program gives its result.
- **Does a gate confine its receiver to an argument's declared length and mode?** No, it only checks them. Given `read 1`, the receiver can still read or write whatever the first caller could in that segment.
- **Is an inner ring's stack cleared between calls?** No. `reserve` uncovers the numbers and addresses that earlier calls left, which may be another app's.
- **Should `Machine.new` limit memory too?** It doesn't, and a program that asks for more than there is ends the host. `assemble` has `max_bytes`, but a host that takes a `Program` from a stranger has to add up its segments' limits, and look at its `max_call_depth`.

## Rules that must always hold
1. Less trusted code enters an inner ring only at a gate's stated entry.
2. An address passed inward never gains its receiver's privileges.
3. A gate call that fails any check leaves both stacks and the current ring unchanged.
4. No code reads or writes past a segment's limit, or in a segment that its ring has no right to.
5. The segment details that are kept ready never give a different answer from the segment table.
6. No program's bytes can crash or hang the host. A run ends with a result, an exact fault, or its steps used up.
7. A gate call that passes every check is made, and returns to the instruction after it.
8. An address keeps its segment and offset wherever it's copied, and a number never becomes one.
9. What a ring sees doesn't depend on the segments that it may not read, unless a more trusted ring tells it.

## Other rules
PROCESSOR.md defines the instructions, the checks and the assembly language. Beyond that:
- A jump past the end of its segment succeeds, and the fault is reported at its destination.
- `max_call_depth` counts plain calls and gate calls together, and is 65,536 unless the program sets it.
- The assembler doesn't pad code. An instruction that follows part of a word of `bytes` or `zeros` can't be run, and a jump to it is a `bad_instruction`.
- A gate call is one step, though it takes time for each parameter.
- A machine reserves its segments' limits when it's made, a quarter more for tags, and a decoded copy of its code that's somewhat larger than the code.
