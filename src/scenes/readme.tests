// The examples in README.md, written out as they are there.
import server/scenarios
import ../main { accept_all, send, with_server }

with scenarios

test "README.md's first draft can be pasted all at once, and ends with the screen that it shows" {
  pasted = """
    new faja 4 4 6 6
    paint 1 1 ##...# .##.## ..###. #..#.. ..###. .##.##
    size 19 6
    limit 3
    threaded
    copy faja-2
    thread 4 4
    """
  expected = """
    draft faja-2
    loom 4 4
    threading 4 2 1 4 1 2 4 2 1 3 1 2 4 2 1 3 1 2 4
    tie 1 1 3
    tie 2 1 2
    tie 3 3 4
    tie 4 2 4
    treadling 4 2 1 3 1 2
         1       10
       1 ##.#.###...###...##
       2 .##.##.##.##.##.##.
       3 ..#.#...###...###..
       4 #..#..#..#..#..#..#
       5 ..#.#...###...###..
       6 .##.##.##.##.##.##.
    loose 0 (limit 3)
    rethread 1 (at 4)
    end
    """
  with_server(() => {
    reply = send("ana", pasted)
    expect reply.count("OK\ndraft ") == 7 and reply.ends_with("\nOK\n{expected}")
    expect send("ixchel", "open faja-2") == "OK\n{expected}"
  })
}

test "README.md's stripes give the screen that it shows" {
  expected = """
    draft cuadros
    loom 4 4
    threading 1 2 1 2 1 2 1
    tie 1 1
    tie 2 2
    treadling 1 2
    warp 3r w 3r
    weft b w
         1
       1 #.#.#.#
       2 .#.#.#.
    face
         1
       1 rbrbrbr
       2 wrwwwrw
    yarn b threads 0 rows 1
    yarn r threads 6 rows 0
    yarn w threads 1 rows 1
    loose 0 (limit 5)
    rethread 7 (at 1-7)
    end
    """
  with_server(() => {
    accept_all("ana", ["new cuadros 4 4 7 2", "warp 3r w"])
    expect send("ana", "weft b w") == "OK\n{expected}"
  })
}
