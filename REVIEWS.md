# Reviews

## 2027-01-08, independent review
I read the spec, the code and the claims, and ran the built server. I tried odd names and numbers, 1 MiB lines, 13,866 paintings up to the largest size, small paintings against brute force, commands from a slow reader of a busy draft, 300 watchers of the largest draft, a full catalog of the largest drafts (340 MB, and 0.7 s to restart), a kill, a second server on the same folder, a folder behind a link, a file cut short, a planted failure of the solver's check, and `stet test --for 5m`.

### Bugs, both fixed
1. **A command could change a draft that its weaver never opened.** Ixchel has `x` open, and others send `delete x` and `new x 3 3 3 3` just as she sends `size 1 1`. She should be refused, and told `deleted x`. She got `OK`, and the new draft was cut to one crossing, in 300 of 300 tries. With `threaded`, a stalled reader locked someone else's draft for good.
2. **Painting one thread could retie every pedal for nothing.** With `threading 1 1 3 4`, `treadling 1 2 3 4` and the ties 1-2, 2-3, 3-4 and 4-1, send `paint 1 2 . . # #`. Moving thread 2 to shaft 4 is enough. The server moved it to the empty shaft 2, and retied all four pedals.

### For the owner to decide
Each was tried, and left as it is, since the spec is silent. The owner has since decided them all: 1, 4 and 7 are mended, and the rest are rules in NOTES.md.
1. **`threaded` can lock in an edit that the weaver hasn't seen.** If `thread 1 3` arrives just before the mark, both are accepted, and the draft then differs from the real loom for good. It could be refused when the threading isn't the one last sent to that weaver, who would then have to send it again.
2. **A copy doesn't learn of a later mark.** After `new p …`, `copy q`, `open p` and `threaded`, the identical `q` still says that every thread needs rethreading. Two copies likewise go on comparing with the old threading once one of them is marked. Drafts could instead belong to a named loom that holds one threading.
3. **When some reties are needed, they aren't always the fewest.** Another threading that was just as close retied fewer in 43 of 600 random paintings of a 4 by 4 cloth, by up to two pedals. Choosing threading and ties together would take a much larger search.
4. **A refused `new`, `open` or `copy` leaves the earlier draft open.** If README.md's example is pasted while the name `faja` is taken, its `paint`, `size` and `threaded` go to whatever was open. A refusal could close the draft instead.
5. **There's no undo and no sign-in.** `threading 4 4`, typed for `thread 4 4`, cuts the cloth to two threads. Anyone who can connect can delete an unmarked draft, or fill the catalog with threaded ones that nobody can delete.
6. **A threaded loom's "number needed" allows for rethreading.** With four shafts threaded for plain weave, `loom 1 4` says that it needs 2 shafts, and `loom 2 4` is then refused for rethreading. It could give the 4 that the threading uses.
7. **Apostrophes differ.** `k'iche'` and `kʼicheʼ` are two names, and `k’iche’`, as a phone types it, is refused. They could all be read as one.

## 2027-01-08, independent review after colors and undo
I read the spec, the code and the claims, and ran the built server. I found no bug.

I compared about 350,000 random commands from two weavers with a model of my own, on looms of up to 7 shafts and pedals, with restarts and kills between them. I also tried 5,264 paintings on a loom of 64 by 64, the largest colored draft with 300 watchers, 5,797 odd names, huge numbers, 1 MiB lines, eight weavers undoing or dyeing at once, a screen piped back in, 30 kills in the middle of edits, and data from the builds before colors and before undo. A full catalog of the largest drafts, each with a step to undo, took 540 MB and 0.9 s to restart.

A folder behind a link works. A second server is refused, and so are edits once the folder or its files have been replaced. A journal that's cut in half is refused after a clean stop. After a kill, the store's library starts with the half that's left, and only logs that it dropped a torn line.

### For the owner to decide
Each was tried, and did what README.md or NOTES.md said. The owner has since decided them all: 1 is mended, and the rest stay as they are.
1. **Two weavers who undo the same slip bring it back, and `threaded` can then lock it.** A has checked `threading 1 2 3 4 1 2 3 4`. B slips with `threading 4 4`, and sends `undo`. A sends `undo` and `threaded` together, and gets `OK` twice. The draft is now marked for good with two threads. `undo` and `delete` are refused, and a copy has no step, so the threading has to be typed again under another name. That copy then says `rethread 8`, though the real loom is right. This is the second open question in NOTES.md. `threaded` could need a `show` after an `undo` of someone else's edit.
2. **Any later edit makes a slip permanent.** A sends `threading 4 4` on a striped cloth, and B sends `weft w` before A can react. A's `undo` gets `OK`, but takes back B's weft, and the threading and stripes are gone. The same happens if A types `threading 2 3` for `thread 2 3`, and then sends `thread 2 4` before she notices. The ticket asks for one step. A few more would cover both.
3. **A short repeat can hide loose threads.** After `new c 4 4 4 4` and `thread 1 3`, thread 1 is never woven in, but the screen says `loose 0 (limit 5)`. A painted `###..###` also says `loose 0`, though it lies loose for 6 once it's repeated. Both show up only after a larger `size`, so a weaver who drafts one repeat and treadles it over and over isn't warned. A stretch could be counted around the edge, or a thread that's never woven in could always be marked.

## 2027-01-08, second review after colors and undo
I read the spec, the code and the claims, and ran the built server where the last review hadn't. I found no bug.

- **Connections:** files piped in, with CRLF, a byte order mark or no last newline, and one of 2,000 edits read slowly over five minutes. I also tried the one-minute timeouts on a real clock, lines at the exact limit, and 20 shutdowns in the middle of a file.
- **Small machines:** memory limits from 64 MB to 1 GB, each with as many watchers of the largest colored draft as would fit. That's one connection for each 8 MB.
- **Data:** writes that fail at a limit on file size and then work again, and 334,000 edits in one run, in which the server stayed at 6 MB and its folder at 6 MB or less. I also tried 100 copies of a folder in use, each file removed, emptied or with a bit flipped, and going from the builds before ids and before undo to this one, back, and forward again. No confirmed change went missing from a server that started.
- **Rules:** 3,406 paintings against brute force, in copies that had been resized, mirrored or rethreaded, and cloths chosen to be slow, none of which took 0.1 s. Of 9,731 odd names, each that was accepted could be opened as listed.

### For the owner to decide
Each was tried, and an owner could fairly want it as it is. The owner has since decided them all: 1, 2 and 4 are mended, and the rest stay as they are.
1. **A pasted `threaded` locks the draft even if the edit before it was refused.** Paste README.md's example with `new faja 3 3 6 6` as its first line. The `paint` gets `ERR too_small`, but `size`, `limit` and `threaded` get `OK`. The draft is now plain weave for good, and can't be deleted. After a refused edit, `threaded` could need a `show`.
2. **A second `size` can put a flaw in the cloth.** It repeats the whole cloth, with any unfinished repeat. README.md's diamond, after `size 19 6` and `size 37 6`, has threads 19 and 20 both on shaft 4, and a broken diamond there. Plain weave of 7 threads, widened to 14, has two alike at 7 and 8. Both still say `loose 0`. `size` could continue the shortest repeat.
3. **Stripes that are typed before `size` are lost without a word.** `new s 4 4 8 2`, `warp 8r 4w 8b` and `size 20 2` give `warp 20r`. NOTES.md says so, but the reply could say that stripes were cut.
4. **`mirror threads` in a copy can ask for needless rethreading.** Mark a 2/2 twill with `threading 1 2 3 4 1 2 3 4`, copy it, and mirror the copy. It says `rethread 8`, though the marked draft gets the very same cloth from `treadling 3 2 1 4`. A `paint` that changes no crossing then brings the copy to `rethread 0`. A copy's mirror could stay close to the real loom too.
5. **On a small, busy server, a piped file can stop partway.** With `STET_MEMORY=512M`, 40 weavers watched the largest colored draft being edited. Another sent four commands for a 6 by 6 draft, and closed her sending side, as `nc -N` does. In 9 of 10 tries she got one `OK` and then a reset, with no `ERR`. That's the listener's way when a reply has to wait for memory, but even the smallest screen asks for 4 MB. It didn't happen with 20 watchers, or with 120 and 4 GB.
6. **More apostrophes are in use than the three.** The saltillo `ꞌ` (U+A78C) and `ʻ` (U+02BB) each make a separate name that looks like `k'iche`, and `´` and `‘` are refused. Also, `İ` is refused though it's a letter, and `Straße` is kept as `strasse`.
