// The screens that a weaver is sent without asking.
import server/scenarios { wait, write_bytes }
import ../main { accept_all, receive, send, with_server }
import ../reader { cloth_in, shows }
import ./shared_drafts { share_twill }

with scenarios

test "everyone sees a thread become overlong, by the draft's own limit" {
  with_server(() => {
    accept_all("ana", ["new faja 4 4 7 1"])
    accept_all("ixchel", ["open faja"])
    for (line, expected) in [
      ("paint 1 1 #####..", "0 (limit 5)"),
      ("paint 1 6 #", "1 (limit 5)"),
      ("limit 6", "0 (limit 6)"),
    ] {
      accept_all("ana", [line])
      expect shows(receive("ixchel"), ["loose {expected}"])
    }
  })
}

test "a weaver who only watches stays connected" {
  with_server(() => {
    share_twill()
    wait(8h, jumps: 10)
    accept_all("ana", ["size 2 1"])
    expect cloth_in(receive("ixchel")) == "##"
  })
}

test "a weaver who stops reading holds nobody up, and then skips to the latest cloth" {
  with_server(() => {
    accept_all("ana", ["new faja 2 2 2 2"])
    accept_all("ixchel", ["open faja"])
    for rows in 200..210 { accept_all("ana", ["size 200 {rows}"]) }
    accept_all("ana", ["size 3 1"])

    backlog = receive("ixchel")
    expect backlog.count("draft faja") < 11
    expect cloth_in(backlog) == "#.#"
  })
}

test "a screen that arrives in the middle of a line doesn't disturb it" {
  with_server(() => {
    share_twill()
    _ = write_bytes("ixchel", "size 3", 1s)
    accept_all("ana", ["mirror rows"])
    expect cloth_in(receive("ixchel")) == "#..##..# ..##..## .##..##. ##..##.."
    expect cloth_in(send("ixchel", " 1")) == "#.."
  })
}
