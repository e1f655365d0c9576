# Notes

## Open questions
None.

## Rules that must always hold
1. Less trusted code enters an inner ring only at a gate's stated entry. So no call goes outward, since its return would enter the inner ring somewhere else.
2. An address passed inward never gains its receiver's privileges. It keeps its segment and offset wherever it's copied, and neither a number nor bytes that the host writes ever become one.
3. A gate call that fails any check leaves both stacks and the current ring unchanged, and so does the step that records it as a contained call's failure. One that passes every check is made, and whether it returns or fails, its caller goes on at the instruction after it.
4. No code reads or writes past a segment's limit, or in a segment that its ring has no right to. The segment details that are kept ready always give the same answer as the segment table.
5. No program's bytes can crash or hang the host, short of asking for more memory than it has. A run ends with a result, an exact fault, or its steps used up, and ends in the same way however it's split up.
6. What a ring sees doesn't depend on the segments that it may not read, unless a more trusted ring tells it. The status of a contained call is something that the called ring tells.
7. Covered code never ends the run or outlasts its budget, and a failed call leaves nothing in its caller's registers but what was there and the status.
8. A contained call never cuts short a ring that's more trusted than its entry's, and its budget never depends on how long that ring ran.
9. How deeply a less trusted ring has nested its calls never changes what a more trusted ring does once it's entered.
10. A step's cost is bounded. No machine has a gate of more than 255 parameters, a step takes no longer when many calls cover it, and repeated failures take no more memory.
11. A host's write changes the bytes that it names and no others, and takes time for those and not for the size of the segment. A refused write changes nothing.
12. Every instruction that the assembler puts in a `code` segment starts at a multiple of 8.

## Other rules
PROCESSOR.md defines the instructions, the checks, call depth, contained calls, a host's writes and the assembly language. Beyond that:
- The tables of segments and gates are fixed once a machine is made.
- A gate checks an argument's length and mode once, at the `enter`, and doesn't confine its receiver. Given `read 1`, the receiver can still read or write whatever the first caller could in that segment. If the host writes a new length over an argument after the `enter`, the receiver sees it unchecked.
- An inner ring's stack isn't cleared between calls, or after a failure. `reserve` uncovers the numbers and addresses that earlier calls left, which may be another app's.
- A `halt` that fails a call takes nothing from any budget, just as a fault doesn't.
- A gate's count of failures stops at 2^63 - 1, which would take centuries to reach.
- A jump past the end of its segment succeeds, and the fault is reported at its destination.
- A jump, branch or `call` to a label that isn't at a multiple of 8 assembles, but is itself a `bad_instruction` when it's reached, even if it's a branch that wouldn't be taken.
