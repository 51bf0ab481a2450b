# Notes

## Rules that must always hold
1. The cloth that I see is the cloth that the setup weaves, and the face shows the color of the yarn on top at every crossing.
2. When my painting is accepted, the cloth is exactly what I painted, it shows each color that I painted, and the rest of it is as it was.
3. An accepted mirror gives a setup that weaves exactly the mirrored cloth, with exactly the mirrored face. In a copy of a threaded draft, `mirror threads` does so with the least rethreading that any setup could.
4. Enlarging a cloth with `size` keeps every thread and row that it had, and never breaks a repeat that was there twice in full.
5. A change that needs more shafts or pedals than my loom has is refused, and I'm told how many it needs.
6. Once my loom is marked as threaded, no edit alters its threading or its warp's colors.
7. When my `threaded` is answered `OK`, the locked threading and warp colors are the ones that I checked, however the commands cross. After my `undo` or my refused edit, I've checked none until I ask for a screen.
8. I'm shown every overlong loose thread, and every thread that I have to rethread or replace.
9. A confirmed change is kept and reaches everyone who has the draft open. A refused one changes no draft.
10. My edits reach only the draft that I opened, even if another has since taken its name. After a refused `new`, `open` or `copy`, they reach none until I've opened one.
11. After an accepted `undo`, the setup and the colors are exactly as they were before the latest edit. Two accepted `undo`s in a row leave the draft as it was.
12. Every draft in the list can be opened by the name shown there.

## Other rules

**Setup and cloth**
- `threading` and `treadling` also set the cloth's width and length.
- A cloth needs a pedal for each different row, and a shaft for each different column.
- On a bare loom, `mirror threads` reverses the threading. `mirror rows` reverses the treadling on any loom.
- When the server chooses the setup in a copy, it may take back a move by hand that the cloth doesn't need.
- When the server chooses the setup, a pedal that falls out of use keeps its ties.
- An edit counts for `undo` if it changes the setup or the colors, even if the cloth looks the same.

**Colors**
- A stripe's count is written in digits alone, with no sign or comma. A line may have any number of stripes, and a malformed one is refused even if it lies past the cloth's edge.
- A `dye` whose FIRST is above its LAST gets `ERR usage`, even if it's also past the edge.
- Only the colors within the cloth are kept. So a cloth that grows continues those, and not the stripes as they were typed.

**The real loom**
- On a threaded loom, the number of rows can still change. Adding or removing threads counts as rethreading.
- A bare loom has no threads to replace.
- `threaded` compares the shafts and the warp's colors themselves, so a change that has since been put back doesn't stop it, unless the weaver's own `undo` put it back.
- With no draft open, `threaded` gets `ERR none_open`, even after a refused edit.

**Names and deletion**
- A name has up to 40 letters, digits, `-`, `_` and apostrophes. Its case is folded, so `Straße` is kept as `strasse`, and its accents count.
- With no draft open, `delete NAME` still works, since it names its draft.
- A command that crosses with the deletion of the open draft is refused with `ERR missing` or `ERR none_open`, and that goes for `threaded` too. If a refusal closes the draft first, the weaver is told `closed NAME` and not `deleted NAME`. A new draft of the same name has to be opened afresh.

**Screens and connections**
- Numbers in replies have no commas.
- Every loose row and thread is counted and marked. The five worst of each are also described, by their longest stretch.
- An edit applies to the latest version of the draft, even if the weaver hadn't seen it yet. A slow reader skips to the latest screen, and one who holds up a screen for a minute is disconnected.
- A line that's too long closes the connection with no `closed NAME`, even if it begins with `new`, `open` or `copy`.
- A connection that has never opened a draft is closed after 10 silent minutes, and any is closed after a minute's silence in the middle of a line.
