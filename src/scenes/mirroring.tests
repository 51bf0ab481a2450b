// Mirroring a draft or a copy. A threaded loom's refusals are in threaded_loom.tests.
import server/scenarios
import ../main { accept_all, accepted, send, with_server }
import ../reader { cloth_in, has_stripes, shows }
import ./shared_drafts { share_twill }

with scenarios

test "mirroring reverses the setup, and the cloth with it" {
  with_server(() => {
    share_twill()
    across = send("ana", "mirror threads")
    expect shows(across, ["threading 4 3 2 1 4 3 2 1"])
    expect cloth_in(across) == "..##..## .##..##. ##..##.. #..##..#"

    down = send("ana", "mirror rows")
    expect shows(down, ["treadling 4 3 2 1"])
    expect cloth_in(down) == "#..##..# ##..##.. .##..##. ..##..##"
  })
}

test "a copy of a threaded twill is mirrored by its pedals, and a bare one by its threading" {
  with_server(() => {
    accept_all("ana", ["new sarga 4 4 8 4", "threading 1 2 3 4 1 2 3 4"])
    accept_all("ana", ["tie 1 1 2", "tie 2 2 3", "tie 3 3 4", "tie 4 4 1", "treadling 1 2 3 4"])
    expect shows(send("ana", "mirror threads"), ["threading 4 3 2 1 4 3 2 1", "treadling 1 2 3 4"])

    accept_all("ana", ["mirror threads", "threaded", "copy sarga-2"])
    screen = send("ana", "mirror threads")
    expect screen.ends_with("\nrethread 0\nend")
    expect shows(screen, ["threading 1 2 3 4 1 2 3 4", "treadling 3 2 1 4"])
    expect shows(screen, ["tie 1 1 2\ntie 2 2 3\ntie 3 3 4\ntie 4 1 4"])
    expect cloth_in(screen) == "..##..## .##..##. ##..##.. #..##..#"
  })
}

test "a copy takes a mirror that its threaded draft would refuse, with the least rethreading" {
  with_server(() => {
    accept_all("ana", ["new m 4 4 4 3", "threading 1 1 2 3", "tie 3 3", "treadling 1 2 3"])
    accept_all("ana", ["warp r 3w", "threaded", "copy n"])
    screen = send("ana", "mirror threads")
    expect cloth_in(screen) == "..## .#.. #..." and has_stripes(screen, "3w r", "3n")
    expect [1, 2].any(at => screen.ends_with("\nrethread 1 (at {at})\nreplace 2 (at 1 4)\nend"))
  })
}

test "a copy of a copy that's wider than the loom is mirrored by its pedals" {
  with_server(() => {
    accept_all("ana", ["new base 4 4 4 2", "threaded"])
    accept_all("ana", ["open base", "copy ancha", "size 6 2", "copy ancha-2"])
    screen = accepted("ana", "mirror threads")
    expect shows(screen, ["threading 1 2 1 2 1 2", "treadling 2 1", "rethread 2 (at 5-6)"])
    expect cloth_in(screen) == ".#.#.# #.#.#."
    expect shows(accepted("ana", "undo"), ["treadling 1 2", "rethread 2 (at 5-6)"])
  })
}

test "in a copy, mirroring the rows keeps a move by hand, and another loom takes it back" {
  with_server(() => {
    accept_all("ana", ["new base 4 4 4 2", "threaded", "copy plan", "thread 1 3", "tie 1 1 3"])
    mirrored = accepted("ana", "mirror rows")
    expect shows(mirrored, ["threading 3 2 1 2", "treadling 2 1", "rethread 1 (at 1)"])

    refitted = accepted("ana", "loom 4 4")
    expect shows(refitted, ["threading 1 2 1 2", "tie 1 1 3", "treadling 2 1", "rethread 0"])
    expect accepted("ana", "undo") == mirrored
  })
}
