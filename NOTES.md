# Notes

## Open questions
None.

## Rules that must always hold
1. Less trusted code enters an inner ring only at a gate's stated entry.
2. An address passed inward never gains its receiver's privileges.
3. A gate call that fails any check leaves both stacks and the current ring unchanged. If a contained call covers it, they're still so after the step that records the failure.
4. No code reads or writes past a segment's limit, or in a segment that its ring has no right to.
5. The segment details that are kept ready never give a different answer from the segment table.
6. No program's bytes can crash or hang the host, except that making a machine has no memory limit. A run ends with a result, an exact fault, or its steps used up.
7. A gate call that passes every check is made. Whether it returns or fails, its caller goes on at the instruction after it.
8. An address keeps its segment and offset wherever it's copied, and a number never becomes one. Nor do bytes that the host writes.
9. What a ring sees doesn't depend on the segments that it may not read, unless a more trusted ring tells it. The status of a contained call is something that the called ring tells.
10. Covered code never ends the run or outlasts its budget, and a failed call leaves nothing in its caller's registers but what was there and the status.
11. A contained call never cuts short a ring that's more trusted than its entry's, and its budget never depends on how long that ring ran.
12. A run gives the same result however it's split up.
13. A step takes no longer when many calls cover it, and repeated failures take no more memory.
14. A host's write changes the bytes that it names and no others, and a refused write changes nothing.
15. A host's write takes time for its own bytes, and not for the size of the segment.
16. How deeply a less trusted ring has nested its calls never changes what a more trusted ring does once it's entered.
17. No machine has a gate of more than 255 parameters.
18. Every instruction that the assembler puts in a `code` segment starts at a multiple of 8.

## Other rules
PROCESSOR.md defines the instructions, the checks, call depth, contained calls, a host's writes and the assembly language. Beyond that:
- There are no outward calls, since the return from one would enter the inner ring somewhere other than a gate's entry.
- The tables of segments and gates are fixed once a machine is made.
- Any ring may halt. A halt or a fault goes to the host, unless a contained call covers it.
- A gate checks an argument's length and mode, and doesn't confine its receiver. Given `read 1`, the receiver can still read or write whatever the first caller could in that segment.
- An inner ring's stack isn't cleared between calls, or after a failure. `reserve` uncovers the numbers and addresses that earlier calls left, which may be another app's.
- `Machine.new` has no memory limit, and a program that asks for more than there is ends the host. `assemble` has `max_bytes`, but a host that takes a `Program` from a stranger has to add up its segments' limits, and look at its `max_call_depth`.
- A contained call that stays in its ring shares its caller's stack, rights and call depth, and a failure doesn't undo what it wrote there.
- A gate checks its arguments once, at the `enter`. If the host then writes a new length over one, the receiver sees it unchecked, though each access still has only its address's rights.
- A failure is counted against the gate of the call that failed, and not those of the calls that are dropped with it.
- A `halt` that fails a call takes nothing from any budget, just as a fault doesn't.
- A jump past the end of its segment succeeds, and the fault is reported at its destination.
- A jump, branch or `call` to a label that isn't at a multiple of 8 assembles, and is a `bad_instruction` if it's run.
- A gate's count of failures stops at 2^63 - 1, which would take centuries to reach.
- A machine reserves its segments' limits when it's made, a quarter more for tags, and a decoded copy of its code that's somewhat larger than the code.
