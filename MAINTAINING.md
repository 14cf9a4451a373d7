# Maintaining earlyload
README.md says what the package does and what's proved of it, and NOTES.md has the rules to keep. A
change has to pass `stet prove --thorough`, and then `stet test --thorough --scripts`.

## How a run works
`run` scans the bytes for flaws (program.stet), and then interprets them where they lie (core.stet).
A store compares a 16-bit *key* with every entry's at once, and compares bytes only where the keys
are close (alias_table.stet).

In a long run, tracer.stet chooses when to record the paths through loops as *traces*
(recorder.stet), and when to replay them (replay.stet). Start with traces.stet, which explains the
terms. A replay does only the arithmetic and the accesses, and *guards* that each branch, fault and
overlap goes as recorded, so its checks and timing are free. It also prefetches what an array of
pointers or indexes is about to reach (lookahead.stet).

When a guard fails, the replay takes a *detour* to another trace. A store has one for each set of
entries that it has hit, and finds the right one in a small tree. If a loop has too many states to
record, most of it stays with the interpreter.

A profiled run is interpreted one instruction at a time, with profiler.stet looking on.

## Where the checks are
| Place | What it holds |
|-|-|
| plain/ | The plain processor and the plain syntax, which the real code is proved to follow. Start with plain/machine.stet |
| proved.stet | The rules in NOTES.md, as claims about the plain processor |
| proofs/ | The lemmas behind each module's claims. proofs/found/ is written by `stet prove` |
| tests/ | Tests of whole runs. They share helpers.tests, cases.tests, drawing.tests and the second model, model.tests |
| NAME.tests | Tests of the module NAME.stet, beside it |
| test/overlaps.sh | The test of speed, which builds and runs tests/overlaps.stet |

Nothing in plain/ or proofs/ is compiled. Never merge plain/, the spec functions in proved.stet,
tests/model.tests or `careful_assemble` with the code that they check, or one slip would change
both.

| To change | Also change |
|-|-|
| What an instruction does or costs | plain/cpu.stet or plain/machine.stet, `note_issue` in profiler.stet, and tests/model.tests |
| What a recovery is blamed on | plain/timeline.stet and tests/model.tests |
| What a shape holds | plain/shapes.stet and plain/likeness.stet, which say why equal shapes act alike |
| What a trace records | plain/history.stet and proofs/traces.stet, which say when a trace is right |
| The assembler's syntax | plain/syntax.stet |

## Benchmarks
Each file at the top of bench/ is a program that prints times, and sets no limit on them. Run one as
in `stet build bench/sweep.stet -o tmp/sweep && tmp/sweep`. bench/support/ has the loops and the
stopwatch, which the tests use too.

| Program | What it runs | Time |
|-|-|-|
| bench/main.stet | Loops that stress one part each | 1.4 to 4.3 ns an instruction, but 28 ns for a store whose key is close to 30 entries' |
| bench/sweep.stet | 72 runs of 15 million instructions, over 1 to 16 MiB | 1.8 s, at 1 to 4 ns an instruction |
| bench/suite.stet | 10,000 programs, each assembled or encoded and run on 20 memories | 1.2 s, of which 0.2 s is assembling |
| bench/profiled.stet | Four profiled runs of 100 million instructions, over 4 MiB | 2 to 3 s each |
| tests/overlaps.stet | Loops whose stores often hit up to 24 early loads | 5 to 7 ns an instruction if one store hits 4 to 10 loads at random, 9 ns if it hits more, and up to about 15 ns for many such stores |

The times are from shared machines, on which a run can take half or twice as long. So compare two
builds side by side. Even an edit that only moves code in `replay` can change a tight loop's time by
a tenth.
