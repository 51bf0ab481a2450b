# Notes

## Open questions about the spec
- Should `threaded` get `ERR unchecked` when no draft is open? An edit that gets `ERR none_open` is a refused edit too, but `show` can't help there. So that `threaded` gets `ERR none_open`, or `ERR missing` if it crosses with the draft's deletion.

## Rules that must always hold
1. The cloth that I see is the cloth that the setup weaves, and the face shows the color of the yarn on top at every crossing.
2. When my painting is accepted, the cloth is exactly what I painted, it shows each color that I painted, and the rest of it is as it was.
3. The mirrored setup weaves exactly the mirrored cloth, and an accepted mirror gives exactly the mirrored face.
4. A change that needs more shafts or pedals than my loom has is refused, and I'm told how many it needs.
5. Once my loom is marked as threaded, no edit alters its threading or its warp's colors.
6. I'm shown every overlong loose thread, and every thread that I have to rethread or replace.
7. A confirmed change is kept and reaches everyone who has the draft open. A refused one changes no draft.
8. My edits reach only the draft that I opened, even if another has since taken its name.
9. When my `threaded` is answered `OK`, the locked threading and warp colors are the ones that I checked, however the commands cross.
10. After a refused `new`, `open` or `copy`, I change no draft's contents until I've opened one.
11. Every draft in the list can be opened by the name shown there.
12. After an accepted `undo`, the setup and the colors are exactly as they were before the latest edit.
13. Two accepted `undo`s in a row leave the draft as it was.
14. After my `undo` or my refused edit, I can't mark the loom until I've asked for a screen.
15. Enlarging a cloth with `size` keeps every thread and row that it had, and never breaks a repeat that was there twice in full.
16. In a copy of a threaded draft, `mirror threads` gives exactly the mirrored cloth and face, with the least rethreading that any setup could.

## Other rules
- The mark is permanent. To plan the loom's next cloth, copy the draft. The copy isn't marked, and remembers what is on the loom.
- Rethreading is counted against this draft's threading if it's marked, or else against what was on the loom when the draft was copied. If there was nothing, every thread counts. A copy doesn't learn of later marks.
- Only a copy of a marked draft, or a copy of such a copy, has threads to replace. A bare loom has none.
- A stripe's count is written in digits alone, with no sign or comma. A line may have any number of stripes, and a malformed one is refused even if it lies past the cloth's edge.
- A `dye` whose FIRST is above its LAST gets `ERR usage`, even if it's also past the edge.
- Only the colors within the cloth are kept. So a cloth that grows continues those, and not the stripes as they were typed.
- A row has one pedal and a thread one shaft, so a cloth needs a pedal for each different row and a shaft for each different column.
- Each draft has its own limit for loose threads, which starts at 5 crossings.
- There's no sign-in, so anyone who can connect may edit. A threaded draft holds its name and its place in the catalog for good.
- An edit counts for `undo` if it changes the setup or the colors, even if the cloth looks the same.
- An `undo` that a threaded loom refuses takes back no part of the edit, and keeps the step until the next edit replaces it.
- Numbers in replies have no commas.
- `paint` and `loom` choose the threading closest to what's on the real loom, or to the draft's own if the loom is bare. So in a copy they may reverse a move by hand that the cloth doesn't need.
- If a painting can be woven by that least rethreading alone, the ties and the treadling are left as they are.
- Otherwise the threading is chosen before the ties, so reties need not be the fewest possible.
- With that threading, they retie as few pedals as they can, and after that keep as many rows on their pedals as they can. A pedal that falls out of use keeps its ties.
- An edit of the setup is taken literally. Naming shaft 6 needs 6 shafts, even if a lower one is free.
- `threading` and `treadling` also set the cloth's width and length.
- On a threaded loom, the ties, the treadling and the number of rows can still change. Adding or removing threads counts as rethreading.
- On a bare loom, `mirror threads` reverses the threading. `mirror rows` reverses the treadling on any loom.
- On a threaded loom, `mirror threads` keeps the threading and gets the mirrored cloth from the pedals, or is refused if they can't weave it, or else if the warp's colors aren't the same from both ends.
- On a threaded loom, the number of shafts or pedals needed allows for rethreading.
- A change that needs both a larger loom and rethreading is refused for the loom's size.
- A loose stretch is counted up to the cloth's edge, and doesn't wrap around to the next repeat.
- Every loose row and thread is counted and marked. The five worst of each are also described, by their longest stretch.
- An edit applies to the latest version of the draft, even if the weaver hadn't seen it yet. A slow reader skips to the latest screen, and one who holds up a screen for a minute is disconnected.
- `threaded` compares the shafts and the warp's colors themselves, so a change that has since been put back doesn't stop it, unless the weaver's own `undo` put it back.
- With no draft open, `delete NAME` still works, since it names its draft.
- A line that's too long closes the connection with no `closed NAME`, even if it begins with `new`, `open` or `copy`.
- A command that crosses with the deletion of the open draft is refused with `ERR missing` or `ERR none_open`. If a refusal closes the draft first, the weaver is told `closed NAME` and not `deleted NAME`. A new draft of the same name has to be opened afresh.
- A name has up to 40 letters, digits, `-`, `_` and apostrophes. It's kept in lower case, and accents count.
- A connection that has never opened a draft is closed after 10 silent minutes, and any is closed after a minute's silence in the middle of a line.
