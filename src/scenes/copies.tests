// What a copy remembers of its draft and of the real loom.
import server/scenarios
import ../main { accept_all, receive, restart_each_way, send, with_server }
import ../reader { cloth_in, has_stripes, shows }
import ../replies { name_taken }
import ./shared_drafts { share_twill, thread_even_stripes, twill }

with scenarios

test "a copy of a threaded draft shows everyone how far it is from what's on the loom" {
  with_server(() => {
    share_twill()
    accept_all("ana", ["loom 5 5"])
    expect shows(send("ana", "threaded"), ["rethread 0"])
    expect send("ana", "copy faja") == "{name_taken}\nclosed faja"
    accept_all("ana", ["open faja"])
    expect shows(send("ana", "copy corte"), ["rethread 0"])
    accept_all("ixchel", ["open corte"])

    for (line, expected) in [
      ("paint 1 1 .", "1 (at 1)"),
      ("size 10 4", "3 (at 1 9-10)"),
      ("size 7 4", "2 (at 1 8)"),
      ("paint 1 1 #", "1 (at 8)"),
    ] {
      accept_all("ana", [line])
      expect shows(receive("ixchel"), ["rethread {expected}"])
    }

    expect shows(send("ana", "copy tzute"), ["rethread 1 (at 8)"])
    expect cloth_in(send("ana", "open faja")) == twill
  })
}

test "a copy keeps its draft's limit and what's on the loom, and a restart loses neither" {
  with_server(() => {
    share_twill()
    accept_all("ana", [
      "limit 1", "copy tzute", "open faja", "threaded", "copy corte", "thread 2 4",
    ])
    accept_all("ana", ["open faja", "limit 7"])
    restart_each_way()

    for (line, limit, rethreading) in [
      ("open faja", 7, "0"),
      ("open tzute", 1, "8 (at 1-8)"),
      ("open corte", 1, "1 (at 2)"),
      ("copy perraje", 1, "1 (at 2)"),
      ("thread 2 2", 1, "0"),
    ] {
      screen = send("rosa", line)
      expect screen.contains(" (limit {limit})\n") and shows(screen, ["rethread {rethreading}"])
    }
  })
}

test "a copy lists the threads to replace, even in natural yarn and after a restart" {
  with_server(() => {
    thread_even_stripes()
    accept_all("ana", ["copy otra", "dye threads 2 4 r", "thread 3 3"])
    wider = send("ana", "size 6 2")
    expect has_stripes(wider, "6r", "2b")
    expect wider.ends_with("\nrethread 3 (at 3 5-6)\nreplace 2 (at 2-3)\nend")

    accept_all("ana", ["warp n"])
    natural = send("ana", "weft n")
    for word in ["warp", "weft", "face", "yarn"] { expect not natural.contains("\n{word}") }
    expect natural.ends_with("\nreplace 4 (at 1-4)\nend")

    restart_each_way()
    expect send("rosa", "open otra") == natural
    expect send("rosa", "threaded").ends_with("\nrethread 0\nend")
  })
}
