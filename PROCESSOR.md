# The processor

## Rings and segments
Ring 0 is the innermost and most trusted, and ring 3 the least. A program has up to 65,536 segments, numbered in the order they're declared. Each has a ring, and a limit of under 4 GiB.

| Kind | Read from | Written from | |
|-|-|-|-|
| `code` | its ring and inward | nowhere | Runs in exactly its ring |
| `constants` | its ring and inward | nowhere | |
| `variables` | its ring and inward | its ring and inward | |
| `stack` | its ring and inward | its ring and inward | Grows down from its limit. Each ring that has code needs one |

A segment's `readers` lets rings out to that one read it too.

## Registers and addresses
- `r0` to `r15` hold 64-bit numbers, and start as 0. `zero` (number 16) always holds 0.
- `a0` to `a7` hold addresses, and start as copies of `sp` (number 8), the top of the current stack.
- `zero` and `sp` can't be an instruction's target.

An address is a segment, an offset and a **trust**: the least trusted ring that has held it. Every access has the rights of the address's trust, whichever ring is running. Any code can make an address in any segment, with the trust of its own ring, but the segment is part of the instruction and can't be computed.

In memory an address takes one word, which reads as the number `segment << 32 | offset`. Its trust is in a hidden tag, which storing a number there clears. A loaded address is trusted no more than the one that it was loaded through.

Numbers are little-endian, and an access has to be aligned to its size. It's refused, in this order, as `read_only`, `too_little_trust`, `past_limit`, `misaligned` or `not_an_address`.

## Gates
Jumps and calls stay in their segment, so a gate is the only way into another. A gate has at most 255 parameters. The caller pushes the arguments, first to last, and runs `enter`. The processor makes these checks in order, before it changes anything:

| Check | Fault |
|-|-|
| The gate exists | `no_such_gate` |
| The caller's ring is no further out than the gate's `callers` | `gate_forbidden` |
| The entry is in the caller's ring or further in | `outward_call` |
| The caller's ring has fewer than `max_call_depth` calls of its own under way | `calls_too_deep` |
| The caller's stack has a word for each parameter | `missing_arguments` |
| Each argument is of its declared kind | `expected_number`, `expected_address` |
| Each address may, by its own trust, read or write the declared length | `argument_refused` |
| The inner ring's stack has room for the arguments | `stack_overflow` |

An inward call then starts the inner ring's stack afresh, with copies of the arguments. Within a ring, they stay where they are. Either way the last one is at `[sp]`, so a helper's code is the same in any ring.

`ret` goes back to the caller's ring and stack, drops the arguments, and lowers the trust of each address register to at most the caller's. Registers otherwise pass both ways as they are, so an inner ring should clear any that hold a secret. Return addresses are kept in the processor, and not on a stack.

## Call depth
Each ring has the whole of `max_call_depth` to itself, which is 65,536 unless the program sets it. A `call` or an `enter` counts against the ring that runs it, wherever it leads, until it returns or is dropped. It's refused as `calls_too_deep` when that ring already has `max_call_depth` calls of its own under way. So an inner ring is always entered with all of its depth left, while a gate within a ring leads to code that shares its caller's.

## Contained calls
A call through a gate that has a `budget` is **contained**, whether it goes inward or stays in its ring. It has the same checks, and a refusal is the caller's own fault. Until it returns, it **covers** all that runs in its entry's ring, including deeper calls within that ring. It doesn't cover more trusted rings. A fault or a `halt` that no call covers ends the run.

Each instruction that's carried out takes one step from the budget of every call that covers it. A call's final `ret` counts, and its own `enter` doesn't. The caller finds a status in `r15`:

| Status | When |
|-|-|
| 0 | The call returned. The other registers pass back as from any gate call |
| 1 | An instruction faulted, and this was the newest call that covered it |
| 2 | The same, for a `halt` |
| 3 | Before an instruction, this was the oldest call that covered it and had no budget left. That's checked first |

A failure takes two of the run's steps, and no budget:
1. The first only records it, against the call's gate. The location, ring, registers, stacks and memory stay as they were, so a host that takes single steps can examine them.
2. The second always follows, and drops the failed call and all calls made under it. The caller goes on after its `enter`, in its own ring and on its own stack, without the arguments. `r0` to `r14` and `a0` to `a7` are as they were at that `enter`. Memory keeps what was written, and the gate stays open.

## Writes by the host
Before the first run or between any two, the host may write bytes at an offset in a `variables` or `stack` segment of any ring, whichever ring is running and whatever calls are under way. There's no alignment. A write is refused for the first of these that applies, and then changes nothing:

| Refusal | When |
|-|-|
| `no_such_segment` | There's no segment with that number |
| `read_only` | The segment is `code` or `constants`, even if there are no bytes to write |
| `outside_segment` | The offset is negative, or the bytes would end past the limit |

What the host writes is numbers. So a word that held an address no longer does once any of its bytes is written, even with the value that it had. Writing no bytes changes nothing, and succeeds at any offset from 0 to the limit.

A write takes no step and no budget, and leaves the registers, location, calls and failures as they were. So it doesn't save a call whose failure has been recorded. After a fault that ended a run, the next run tries that instruction again, on the new bytes.

## Instructions
Each is eight bytes: the opcode, the fields a, b and c, and a little-endian constant k of 32 bits. Unused fields are ignored. Below, `Ra` is the number register that field a names, and `Aa` is the address register.

A *value* is `Rc + k` with k signed, and is written `5`, `r1`, `r1 + 5` or `r1 - 5`. A *place* is `Ab` plus a value, as in `[a0]`, `[sp + 8]` or `[a0 + r1 - 1]`. Arithmetic wraps at 64 bits.

| Opcode (hex) | Assembly | What it does |
|-|-|-|
| 01 | `halt Ra` | Ends the run, with Ra as its result, unless a call covers it |
| 10 to 14 | `add` `sub` `mul` `div` `rem` `Ra, Rb, value` | Division is signed, and rounds toward 0 |
| 15 to 17 | `and` `or` `xor` `Ra, Rb, value` | |
| 18 to 1a | `shl` `shr` `sar` `Ra, Rb, value` | Shifts by the value's low 6 bits. `sar` keeps the sign |
| 1b | `mov Ra, value` | |
| 20 | `jump label` | Goes to offset k, which is a multiple of 8 |
| 21 to 26 | `beq` `bne` `blt` `bge` `bltu` `bgeu` `Ra, Rb, label` | Jumps if the comparison holds. The last two are unsigned |
| 30 to 33 | `load8` `load16` `load32` `load64` `Ra, place` | Fills the rest of Ra with zeros |
| 34 to 37 | `store8` `store16` `store32` `store64` `Ra, place` | |
| 38, 39 | `loada` `storea` `Aa, place` | Loads or stores an address |
| 3a | `addr Aa, location` | Makes the address of offset k in segment b + 256c |
| 3b | `lea Aa, place` | Makes the address of the place, with Ab's trust |
| 3c | `trust Ra, Ab` | Reads an address's trust |
| 40, 41 | `push` `pop` `Ra` | |
| 42, 43 | `pusha` `popa` `Aa` | |
| 44, 45 | `reserve` `release` `k` | Moves sp down or up by k bytes, a multiple of 8, and leaves them as they are |
| 50 | `call label` | |
| 51 | `ret` | Returns from the latest `call` or `enter` |
| 52 | `enter gate` | Calls through gate number k |

## Assembly
A line has one statement, and `;` starts a comment. Numbers are decimal, or hexadecimal after `0x`. A *location* is `segment.label`, or just `segment` for its start. A name can be used before it's defined.

In a `code` segment, an instruction has to start at a multiple of 8. The assembler adds no padding, so it refuses one that wouldn't, and says how many bytes are missing. Put them before the instruction's label, if it has one. Data and labels may be at any offset, and so may an instruction in `constants` or `variables`.

| Statement | What it does |
|-|-|
| `code kernel ring 0` | Begins a segment, whose limit is the size of what follows. So do `constants` and `variables` |
| `variables screen ring 0 readers 2` | The same, but rings out to 2 may read it |
| `stack app_stack ring 3 limit 4096` | Declares a ring's stack, and ends the segment before it. It can't hold code or data, and a label after it names its limit |
| `name:` | Defines a label in the current segment, and may have a statement after it |
| `bytes "text", 10` | Adds bytes. Text has no escapes |
| `words 1, -2` | Adds signed 64-bit numbers, with no padding before them |
| `zeros 100` | Adds that many zero bytes |
| `gate fill(buffer: write size, size, pattern: read 4) at kernel.fill callers 3` | Declares a gate, which has at most 255 parameters. A plain parameter is a number. An address has `read` or `write`, and a length that's fixed or names a number parameter |
| `gate help(n) at helper callers 3 budget 1000` | Declares a gate that has a budget, of 0 to 4,294,967,295 steps |
| `start app.main` | Says where the program starts |
