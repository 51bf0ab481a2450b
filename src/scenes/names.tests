// Which typed names are one name, and which a draft may have.
import server/scenarios
import ../main { accept_all, accepted, receive, send, status, with_old_data, with_server }
import ../model { Spelled }
import ../old_builds/before_colors { unmarked, unmarked_drafts }
import ../reader { shows }
import ../replies { bad_name, name_taken }

with scenarios

test "a name's case is folded, even where that changes its letters" {
  with_server(() => {
    for line in ["new Straße 2 2 2 2", "open STRASSE"] {
      expect shows(accepted("ana", line), ["draft strasse"])
    }

    expect send("ana", "copy strasse") == "{name_taken}\nclosed strasse"
  })
}

// U+2019 is the apostrophe that phones type, and U+02BC is the one that Unicode calls a letter.
test "a name is the same with any of the three apostrophes" {
  with_server(() => {
    accept_all("ixchel", ["new mine 4 4 8 8"])
    expect send("ana", "new k\u{2019}iche\u{2019} 4 4 4 4").starts_with("OK\ndraft k'iche'\n")
    expect send("ixchel", "new k\u{2bc}iche\u{2bc} 4 4 4 4") == "{name_taken}\nclosed mine"
    expect send("ixchel", "open K\u{2bc}ICHE\u{2019}").starts_with("OK\ndraft k'iche'\n")
    expect send("ixchel", "delete k\u{2bc}iche'") == "OK\ndeleted k'iche'"
    expect receive("ana") == "deleted k'iche'"
  })
}

test "a new draft or a copy is kept with the plain apostrophe, whichever was typed" {
  typed = "q{each("'", "\u{2bc}", "\u{2019}")}an"
  line = each("new {typed} 2 2 2 2", "copy {typed}")
  with_server(() => {
    accept_all("ana", ["new faja 2 2 2 2", line])
    expect send("ana", "list") == "OK 2\nfaja\nq'an"
  })
}

test "drafts that are already saved keep their apostrophes, and each can be opened" {
  with_old_data(:before_colors(unmarked_drafts(["q'an", "q\u{2bc}an", "tz\u{2bc}i"])), () => {
    expect send("ana", "list") == "OK 3\nq'an\nq\u{2bc}an\ntz\u{2bc}i"
    for (typed, name) in [
      ("q'an", "q'an"),
      ("q\u{2bc}an", "q\u{2bc}an"),
      ("q\u{2019}an", "q'an"),
      ("tz'i", "tz\u{2bc}i"),
    ] {
      expect send("ana", "open {typed}").starts_with("OK\ndraft {name}\n")
    }

    expect status("ana", "new tz\u{2019}i 4 4 4 4") == name_taken
  })
}

test "a name with an invisible letter can't be made, but one that's already saved still works" {
  hidden = "faja\u{3164}"
  with_old_data(:before_colors([(hidden, unmarked)]), () => {
    expect send("ana", "list") == "OK 1\n{hidden}"
    accept_all("ana", ["open {hidden}", "thread 1 3", "copy visible"])
    expect send("ana", "copy \u{ffa0}") == "{bad_name}\nclosed visible"
    expect send("ana", "new {hidden} 4 4 4 2") == bad_name

    accept_all("ana", ["delete {hidden}"])
    expect send("ana", "new {hidden} 4 4 4 2") == bad_name
    expect send("ana", "list") == "OK 1\nvisible"
  })
}

type NameCommand = new | copy | open | delete

test "every command reads a name as a plain model does, whatever was saved before" (
  saved: [Spelled; 8],
  commands: [(NameCommand, Spelled); 6],
) {
  var listed = saved.filter(name => name.could_be_saved()).sorted_by(name => name.text())
  listed.dedup()
  with_old_data(:before_colors(unmarked_drafts(listed.map(name => name.text()) + ["faja"])), () => {
    for (command, typed) in commands {
      accept_all("ana", ["open faja"])
      arguments = if command is :new { " 2 2 2 2" } else { "" }
      reply = send("ana", "{command.name} {typed.text()}{arguments}")
      match (command, typed.meant(listed)) {
        (:new | :copy, some(_)) => expect reply == "{name_taken}\nclosed faja"
        (:new | :copy, none) => {
          expect reply.starts_with("OK\ndraft {typed.as_new_name().text()}\n")
          listed.push(typed.as_new_name())
          listed.sort_by(name => name.text())
        }
        (:open | :delete, none) => expect reply.starts_with("ERR missing")
        (:open, some(meant)) => expect reply.starts_with("OK\ndraft {meant.text()}\n")
        (:delete, some(meant)) => {
          expect reply == "OK"
          listed.retain(name => name != meant)
        }
      }

      names = ["faja"] + listed.map(name => name.text())
      expect send("ana", "list") == "OK {names.size}\n{names.join("\n")}"
      for name in names {
        expect send("ana", "open {name}").starts_with("OK\ndraft {name}\n")
      }
    }
  })
}
