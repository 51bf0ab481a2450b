# Notes

## Open questions about the spec
- **Can the "threaded" mark be taken off?** The spec says "once", so it can't. To plan the loom's next cloth, copy the draft. The copy isn't marked, and remembers what is on the loom.
- **Rethreading compared with what?** With the threading that was last marked, in this draft or the one it was copied from. If there is none, every thread counts.
- **May a weaver press two pedals at once?** Taken as no. Each row has one pedal and each thread one shaft, so a cloth needs a pedal for each different row and a shaft for each different column.
- **How long is overlong?** Each draft has its own limit, which starts at 5 crossings.
- **Who may edit?** The spec names no accounts, so anyone who can connect.

## Rules that must always hold
1. The cloth that I see is the cloth that the setup weaves.
2. When my painting is accepted, the cloth is exactly what I painted, and the rest of it is as it was.
3. The mirrored setup weaves exactly the mirrored cloth.
4. A change that needs more shafts or pedals than my loom has is refused, and I'm told how many it needs.
5. Once my loom is marked as threaded, no edit alters its threading.
6. I'm shown every overlong loose thread, and every thread that I have to rethread.
7. A confirmed change is kept and reaches everyone who has the draft open. A refused one changes nothing.
