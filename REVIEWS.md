# Reviews

## 2027-01-08, independent review
I read the spec, the code and the claims, and ran the built server. I tried odd names and numbers, 1 MiB lines, 13,866 paintings up to the largest size, small paintings against brute force, commands from a slow reader of a busy draft, 300 watchers of the largest draft, a full catalog of the largest drafts (340 MB, and 0.7 s to restart), a kill, a second server on the same folder, a folder behind a link, a file cut short, a planted failure of the solver's check, and `stet test --for 5m`.

### Bugs, both fixed
1. **A command could change a draft that its weaver never opened.** Ixchel has `x` open, and others send `delete x` and `new x 3 3 3 3` just as she sends `size 1 1`. She should be refused, and told `deleted x`. She got `OK`, and the new draft was cut to one crossing, in 300 of 300 tries. With `threaded`, a stalled reader locked someone else's draft for good.
2. **Painting one thread could retie every pedal for nothing.** With `threading 1 1 3 4`, `treadling 1 2 3 4` and the ties 1-2, 2-3, 3-4 and 4-1, send `paint 1 2 . . # #`. Moving thread 2 to shaft 4 is enough. The server moved it to the empty shaft 2, and retied all four pedals.

### For the owner to decide
Each was tried, and left as it is, since the spec is silent. The owner has since decided them all: 1, 4 and 7 are mended, and the rest are rules in NOTES.md.
1. **`threaded` can lock in an edit that the weaver hasn't seen.** If `thread 1 3` arrives just before the mark, both are accepted, and the draft then differs from the real loom for good. It could be refused when the threading isn't the one last sent to that weaver, who would then have to send it again.
2. **A copy doesn't learn of a later mark.** After `new p …`, `copy q`, `open p` and `threaded`, the identical `q` still says that every thread needs rethreading. Two copies likewise go on comparing with the old threading once one of them is marked. Drafts could instead belong to a named loom that holds one threading.
3. **When some reties are needed, they aren't always the fewest.** Another threading that was just as close retied fewer in 43 of 600 random paintings of a 4 by 4 cloth, by up to two pedals. Choosing threading and ties together would take a much larger search.
4. **A refused `new`, `open` or `copy` leaves the earlier draft open.** If README.md's example is pasted while the name `faja` is taken, its `paint`, `size` and `threaded` go to whatever was open. A refusal could close the draft instead.
5. **There's no undo and no sign-in.** `threading 4 4`, typed for `thread 4 4`, cuts the cloth to two threads. Anyone who can connect can delete an unmarked draft, or fill the catalog with threaded ones that nobody can delete.
6. **A threaded loom's "number needed" allows for rethreading.** With four shafts threaded for plain weave, `loom 1 4` says that it needs 2 shafts, and `loom 2 4` is then refused for rethreading. It could give the 4 that the threading uses.
7. **Apostrophes differ.** `k'iche'` and `kʼicheʼ` are two names, and `k’iche’`, as a phone types it, is refused. They could all be read as one.

## 2027-01-08, independent review after colors and undo
I read the spec, the code and the claims, and ran the built server. I found no bug.

I compared about 350,000 random commands from two weavers with a model of my own, on looms of up to 7 shafts and pedals, with restarts and kills between them. I also tried 5,264 paintings on a loom of 64 by 64, the largest colored draft with 300 watchers, 5,797 odd names, huge numbers, 1 MiB lines, eight weavers undoing or dyeing at once, a screen piped back in, 30 kills in the middle of edits, and data from the builds before colors and before undo. A full catalog of the largest drafts, each with a step to undo, took 540 MB and 0.9 s to restart.

A folder behind a link works. A second server is refused, and so are edits once the folder or its files have been replaced. A journal that's cut in half is refused after a clean stop. After a kill, the store's library starts with the half that's left, and only logs that it dropped a torn line.

### For the owner to decide
Each was tried, and does what README.md or NOTES.md says.
1. **Two weavers who undo the same slip bring it back, and `threaded` can then lock it.** A has checked `threading 1 2 3 4 1 2 3 4`. B slips with `threading 4 4`, and sends `undo`. A sends `undo` and `threaded` together, and gets `OK` twice. The draft is now marked for good with two threads. `undo` and `delete` are refused, and a copy has no step, so the threading has to be typed again under another name. That copy then says `rethread 8`, though the real loom is right. This is the second open question in NOTES.md. `threaded` could need a `show` after an `undo` of someone else's edit.
2. **Any later edit makes a slip permanent.** A sends `threading 4 4` on a striped cloth, and B sends `weft w` before A can react. A's `undo` gets `OK`, but takes back B's weft, and the threading and stripes are gone. The same happens if A types `threading 2 3` for `thread 2 3`, and then sends `thread 2 4` before she notices. The ticket asks for one step. A few more would cover both.
3. **A short repeat can hide loose threads.** After `new c 4 4 4 4` and `thread 1 3`, thread 1 is never woven in, but the screen says `loose 0 (limit 5)`. A painted `###..###` also says `loose 0`, though it lies loose for 6 once it's repeated. Both show up only after a larger `size`, so a weaver who drafts one repeat and treadles it over and over isn't warned. A stretch could be counted around the edge, or a thread that's never woven in could always be marked.
