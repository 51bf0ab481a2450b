# Shared Foot Loom Draft

This is a server where the weavers of a cooperative design cloth for foot looms together. On such a loom, each thread passes through a frame called a *shaft*, and each *pedal* lifts the shafts that are tied to it. A *draft* is the plan for one cloth. Its *setup* gives the loom's size, the shaft of each thread (the *threading*), the *ties*, and the pedal of each row (the *treadling*).

You can work from either end. If you edit the setup, the cloth follows. If you paint the cloth, the server finds a setup for it, with as little rethreading as possible. Everyone who has the draft open sees the change, the threads that lie loose for too long, and the rethreading that's needed. Once the real loom is threaded, you mark the draft, and no edit can alter its threading after that.

## Running it
Build the server and start it. It keeps the drafts in the folder that you give to `--data`.

    stet build
    tmp/main --listen 127.0.0.1:9000 --data data

Connect from another terminal with any client that sends lines, such as `nc 127.0.0.1 9000`. There's no sign-in or encryption, so listen only on a network that you trust.

## A first draft
Type these lines, or paste them all at once:

    new faja 4 4 6 6
    paint 1 1 ##...# .##.## ..###. #..#.. ..###. .##.##
    size 19 6
    limit 3
    threaded
    copy faja-2
    thread 4 4

The first line starts a draft of 6 threads and 6 rows, on a loom with 4 shafts and 4 pedals. The next three paint a diamond, repeat it across 19 threads, and ask to be shown any thread that lies loose for more than 3 crossings. `threaded` says that the real loom now has this threading. The last two lines plan its next cloth in a copy, by moving thread 4 to shaft 4.

Each line is answered with `OK` and a screen. The last screen is:

    draft faja-2
    loom 4 4
    threading 4 2 1 4 1 2 4 2 1 3 1 2 4 2 1 3 1 2 4
    tie 1 1 3
    tie 2 1 2
    tie 3 3 4
    tie 4 2 4
    treadling 4 2 1 3 1 2
         1       10
       1 ##.#.###...###...##
       2 .##.##.##.##.##.##.
       3 ..#.#...###...###..
       4 #..#..#..#..#..#..#
       5 ..#.#...###...###..
       6 .##.##.##.##.##.##.
    loose 0 (limit 3)
    rethread 1 (at 4)
    end

The setup comes first, written as the commands that would make it, and then the cloth. A *thread* runs down the cloth (the warp) and a *row* across it (the weft). `#` is warp on top and `.` is weft on top. A `!` after a row or under a thread would mark it as loose for too long, on the face or the back, but this cloth has none. The `rethread` line says that only thread 4 has to be moved on the real loom.

Another weaver can now connect and send `open faja-2`, and each of you then sees the other's edits. To run the example a second time, use other names, since a threaded draft can't be deleted.

## Commands

| Command | What it does |
|-|-|
| `list` | Lists the drafts |
| `new NAME SHAFTS PEDALS THREADS ROWS` | Starts a draft in plain weave, and opens it |
| `open NAME` | Shows a draft, and follows its changes |
| `copy NAME` | Copies the open draft without its threaded mark or its step to undo, and opens the copy |
| `delete NAME` | Deletes a draft that isn't threaded |
| `threading SHAFT...`, `thread THREAD SHAFT` | Sets the shaft of every thread, or of one |
| `treadling PEDAL...`, `press ROW PEDAL` | Sets the pedal of every row, or of one |
| `tie PEDAL [SHAFT...]` | Sets which shafts a pedal lifts |
| `warp STRIPE...`, `weft STRIPE...` | Colors every thread, or every row. The stripes repeat from the first, and are cut at the edge |
| `dye threads FIRST LAST COLOR`, `dye rows FIRST LAST COLOR` | Colors that range, with both ends included |
| `paint ROW THREAD PATTERN...` | Paints a block from that corner, with a word of `#`, `.` and colors for each row |
| `size THREADS ROWS` | Continues the pattern to that size, or cuts it down |
| `mirror threads`, `mirror rows` | Swaps left and right, or top and bottom. If the draft is threaded, or is a copy that remembers what's on the loom, `mirror threads` chooses its setup as painting the mirrored cloth would |
| `loom SHAFTS PEDALS` | Puts the same cloth on a loom of another size |
| `undo` | Takes back the draft's latest edit |
| `limit CROSSINGS` | Sets how far a thread may lie loose in this draft. A new draft starts at 5 |
| `threaded` | Marks the loom as threaded, for good, as the next section explains |
| `show`, `help`, `quit` | Draws the screen again, lists the commands, or leaves |

The reply is `OK`, or `OK n` followed by n lines, or `ERR code: reason`, such as:

    ERR too_small: needs 5 shafts and 6 pedals
    ERR color: no yarn at row 1 thread 3 has that color
    ERR threaded: the loom is threaded, and that needs 3 threads rethreaded
    ERR threaded: the loom is threaded, and that needs 1 thread replaced

`OK` means that the change is on disk. After an `ERR` no draft has changed, unless it's `ERR unconfirmed`, which means that the server can't tell. A line that's too long or doesn't start with a command closes the connection. Between replies, the server sends a screen (from `draft` to `end`) when the open draft changes, or the line `deleted NAME`.

Any `ERR` to a line that begins with `new`, `open` or `copy` leaves you with no draft open, so that your next lines can't reach the wrong one. If one was open, the line `closed NAME` follows, and its screens stop. Other refusals leave it open.

## Marking the loom as threaded
When the real loom is threaded, send `show`, compare the screen with the loom, and send `threaded`. The mark can't be undone. It locks the threading and the warp's colors, and leaves the ties, the treadling and the weft free. An edit that would change the threading is refused with the number of threads to rethread. One that would change the warp's colors is refused with the number of threads to replace, if nothing else refuses it first.

The server only locks a threading that you have *checked*. That's the one on the screen that answered your latest `new`, `open`, `copy` or `show`, and it includes the warp's colors. When you edit a draft that has it, the result becomes your checked threading. Screens that you didn't ask for don't count. So there are two refusals, which you get even if the draft is already marked:

- `ERR unchecked` means that you have no checked threading, because you've sent an `undo`, or got any `ERR` to a line that begins with an edit's word. That lasts until your next accepted `new`, `open`, `copy` or `show`, whatever you edit meanwhile. Other commands' refusals don't count, and other weavers aren't affected.
- `ERR changed` means that you have a checked threading, but the draft has another.

After either, send `show`, compare it with the real loom, and mark it again.

To plan the loom's next cloth, `copy` the draft. The copy isn't marked, and it remembers what's on the loom, as does a copy of that copy. Its `rethread` line counts the threads that differ from the loom's. A draft that is neither marked nor such a copy has a *bare* loom, so all of its threads count.

A new color is tied on to the old thread, so it isn't rethreading. In a copy, a line such as `replace 2 (at 2-3)` follows `rethread` if any threads that both the draft and the loom have differ in color.

## Enlarging
When `size` enlarges the cloth, the threading, the treadling, the warp's colors and the weft's colors each continue their own *repeat*. That's the shortest one that runs through the whole list and is there at least twice in full. So `1 2 1 2 1` goes on with `2 1 2`. Colors do the same when `threading` or `treadling` enlarges the cloth.

If no repeat is there twice in full, the whole list repeats. So `1 2 3 4 1 2` goes on with `1 2 3`, and even plain weave of three threads, `1 2 1`, goes on with `1 2 1`. Cut such a cloth down to one whole repeat before you enlarge it.

## Colors
Each thread and row has a color, which is one letter from `a` to `z`. It starts as `n`, for natural.

    new cuadros 4 4 7 2
    warp 3r w
    weft b w

A *stripe* is a letter, with an optional count of 1 to 1000 before it. If any yarn isn't `n`, the screen also has the stripes, the *face* (the color on top at each crossing) and the yarn to prepare:

    draft cuadros
    loom 4 4
    threading 1 2 1 2 1 2 1
    tie 1 1
    tie 2 2
    treadling 1 2
    warp 3r w 3r
    weft b w
         1
       1 #.#.#.#
       2 .#.#.#.
    face
         1
       1 rbrbrbr
       2 wrwwwrw
    yarn b threads 0 rows 1
    yarn r threads 6 rows 0
    yarn w threads 1 rows 1
    loose 0 (limit 5)
    rethread 7 (at 1-7)
    end

When the number of threads or rows changes, their colors are continued or cut. `mirror` reverses them, and `copy` keeps them.

In a `paint` pattern, a letter puts the yarn of that color on top, and recolors nothing. If both yarns have it, the crossing stays as it was. If neither has, the painting gets `ERR color`, which ranks after `outside` and before `too_small`.

## Undo
`undo` puts the open draft's loom size, threading, ties, treadling and colors back as they were before its latest edit, whoever made it. The edits are the commands from `threading` to `undo` in the table of commands. So there's just one step, and a second `undo` brings the edit back.

Other commands don't count, and nor does an edit that was refused or changed nothing. Each draft has its own step, which survives a restart. A new draft or a copy has none until it's edited, and gets `ERR no_undo`.

Like any edit, `undo` can't alter a threaded loom's threading or its warp's colors. So after `thread 1 3` and `threaded`, it gets `ERR threaded`.

## Names
In a name, `'`, `ʼ` (U+02BC) and `’` (U+2019) are the same letter, and a new name is kept with `'`. Drafts that were saved under an earlier build keep their names, even two that differ only in apostrophes. Type the apostrophes as `list` shows them to get that draft. Any others get the first such draft in the list.

`new` and `copy` refuse a name with any of the invisible letters U+115F, U+1160, U+3164 and U+FFA0, as they do any other bad name. A draft that was saved under such a name is still listed, and can be opened, edited, copied and deleted by that name.

## Limits
- The server holds 10,000 drafts, each of up to 1,000 threads and 1,000 rows, on looms of up to 64 shafts and 64 pedals. A line can take 1 MiB.
- The server takes about one connection for each 8 MB of its memory limit.
- On a small, busy server, a file of commands that's piped in can be cut off partway, with no `ERR`. So check that every line got its reply.
- A row has one pedal, so two can't be pressed at once.
- A cloth that grows continues a repeat only if it's there twice in full.
- `undo` goes back just one edit, and doesn't bring back a deleted draft.
- Anyone who can connect can edit a draft, mark it for good, or delete one that isn't marked.
- A copy counts its rethreading from what was on the loom when it was made, and doesn't learn of later marks.
- The server chooses the threading before the ties, so its reties need not be the fewest possible.
- The number needed in `ERR too_small` allows for rethreading, so a threaded loom may need more.
- Drafts that were saved before yarn had colors open as all natural. Those earlier builds can't open the data once this one has, so copy the data folder first if you may want to go back.
- Drafts that were saved before there was `undo` have no step until they're edited. Once one has a step, those builds refuse the data too.

## What's proved
These hold for every loom and cloth that the server takes. They are about the code that edits and copies drafts, and the lists that a screen is drawn from. Getting a typed command to that code, saving the edited draft and putting it on the screen are only tested. The proofs assume that the store's library works as it says.

**Cloth and setup**
- The cloth has warp on top exactly where the row's pedal lifts the thread's shaft.
- No setup uses a shaft or a pedal that its loom lacks.
- The mirrored setup weaves exactly the mirrored cloth. A mirror is always accepted unless the draft is marked as threaded.
- `threading`, `thread`, `treadling`, `press`, `tie` and `size` do what the table says, and leave the rest of the setup alone.
- Enlarging with `size` keeps every thread and row, and breaks no repeat that was in the threading or the treadling twice in full. With no such repeat, the whole list repeats.
- An accepted painting gives a setup that weaves just what was painted, and the old cloth around it. After `loom`, the cloth is as it was.
- An edit changes only the draft that was opened, and not a later one of the same name. This relies on the store never giving out the same id twice.

**The mark**
- Once a loom is marked as threaded, no command alters its threading or its warp's colors, removes the mark or deletes the draft. This is also checked before every save.
- `threaded` is refused, with nothing changed, just when you have no checked threading, or else when the draft's threading or warp colors aren't your checked ones.
- Your accepted `undo` leaves you with no checked threading, and no edit gives you one again. Your other edits update it just when the draft still had it. Dropping it after a refused edit, taking it from the right screen, and keeping it between commands are only tested.

**Colors**
- The face has the color of the yarn on top at every crossing.
- An accepted painting shows each color that was painted, and leaves a crossing as it was if both yarns have that color.
- An accepted mirror gives exactly the mirrored face, on a threaded loom too.
- `warp` and `weft` repeat their colors to the cloth's edge, and `dye` colors just its range. None of them changes the setup. Spelling out a stripe such as `8r` is only tested.
- `size`, `threading` and `treadling` cut the colors, or continue them by the same rule as the threading. `mirror` reverses them, and the other edits of the setup or cloth leave them alone.

**Undo**
- Straight after an edit that changes the setup or the colors, `undo` is accepted.
- An accepted `undo` puts the setup and the colors back exactly as they were before the latest edit, whoever made it. It leaves the threaded mark and the limit for loose threads alone.
- If an `undo` is accepted then so is a second straight after it, and the two leave the draft as it was.
- `threaded` doesn't change which edit there is to take back, and nor does an edit that was refused or changed nothing. A fresh copy has none to take back.

**Names**
- Looking up a saved name finds that very draft. With other apostrophes, it finds a draft whose name differs only in those.
- A new draft or a copy is refused if its name differs from a saved one only in apostrophes.
- A new draft or a copy never gets a name with a character that Unicode's tables list as invisible.
- Which characters count as apostrophes, which letters those tables list, reading a typed name, keeping a new one with `'` and taking the first of several spellings are only tested.

**Refusals**
- A refused edit leaves the draft as it was.
- An edit is refused just when one of these holds, and the first that does is the reason given:
  1. It goes past the cloth's edge.
  2. It paints a color that neither yarn has there. The first such crossing in reading order is named.
  3. It's an `undo` with nothing to take back.
  4. It needs more shafts or pedals than the loom has.
  5. The loom is threaded, and the edit can't be made with that threading.
  6. The loom is threaded, and the edit would change the warp's colors. The true number of threads to replace is given.
- When the loom is too small, the number needed is true. For `paint` and `loom`, it's the fewest shafts and pedals that any setup could use, so a threaded loom may need more. For other edits, it's the highest shaft or pedal named.

**What weavers are told**
- The search for loose threads finds each row and thread that has an overlong stretch, once, and no other. It gives the longest stretch, and whether warp or weft is on top there. A stretch ends at the cloth's edge, even if the next repeat would continue it. Giving the search the draft's cloth and limit is only tested.
- A copy has its draft's setup, colors and limit, and changes no other draft. It remembers the shafts and colors that were on the loom when it was made, and the next two rules compare with those.
- The threads to rethread are exactly those to move, add or take out, in order. That's all of them if the loom is bare, and none in a threaded draft.
- The threads to replace are exactly those that both a copy and the loom have, in different colors, in order.
- The yarn list has each color that's used and no other, alphabetically, with its true numbers of threads and rows.

## What's checked on every call
Choosing *which* shaft or pedal weaves what is left to a library's solver, which isn't proved. Its answer is checked on every call, and a bad one would end that weaver's connection with nothing changed. That this never happens is only tested, up to the largest loom. So the rules above for `paint`, `loom` and `mirror threads` on a loom that isn't bare rely on that check, and so do these, which are proved of any answer that passes it:
- `paint`, `loom` and that `mirror threads` leave the least rethreading that any setup could, counted from what's on the loom, or from the draft's own threading if the loom is bare. With the threading that they choose, no setup reties fewer pedals, or as few with fewer rows moved. Another threading that's just as close might retie fewer.
- A threaded loom takes every painting, mirror and change of loom that its threading and pedals can weave, apart from a mirror that would change the warp's colors. When it's the threading that can't, the refusal gives the least rethreading that would do.

## What's only tested
`stet prove --thorough` proves the rules above, and `stet test --thorough --scripts` runs the tests. The rest of the server has tests but no proofs:
- Generated commands from two weavers are compared with a plain model, on looms of up to 4 shafts and pedals. That tests reading commands, starting a draft in plain weave, setting the limit and wording replies.
- Screens up to the largest are read back, to check that the printed setup weaves the printed cloth, and that the face, marks, counts and lists of threads belong to it.
- Tests with several weavers check that everyone's screen stays current, that they're told of a deletion, that simultaneous edits are all kept, and that a refused `new`, `open` or `copy` closes the draft. Others try the limits on drafts, lines and silence.
- Simulated crashes and disk faults check that a draft is recovered, with its colors, its limit, its step to undo and a copy's memory of the loom.
- Drafts are saved as earlier builds saved them, to check that they open, and that they have no step to undo, just as a new draft has none.
- The last tiebreaks between setups are tried on small looms. If a painting can be woven by the least rethreading alone, the ties and the treadling are left as they are. A new row takes a free pedal before one that's tied. A copy's `mirror threads` makes these choices as a painting does.
