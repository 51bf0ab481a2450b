// Runs commands on the server and on the plain model, and expects them to agree.
import server/scenarios { close, power_loss, start }
import ../main { accept_all, accepted, receive, send, with_server }
import ../model { Command, Stripe, Stripes }
import ../reader { Shown, Threads, read_screen }

with scenarios

// The draft that both weavers have open, as their screens last showed it, and the threading that
// each of them has checked.
pub data Session {
  shown: Shown,
  on_loom: Threads = Threads {},
  checked: Map<Text, Threads?> = Map(),
  history: List<Shown> = [],  // the screen from before each edit that counts for undo
}

// Ana starts a small draft of that name, and Ixchel opens it.
pub fn Session.new(name: Str) -> Session {
  var session = Session { shown: read_screen(accepted("ana", "new {name} 3 3 4 3"), Threads {}) }
  session.checked["ana"] = session.shown.threads()
  session.expect_on_opening("ixchel")
  session
}

// The weaver has to get the model's answer, and the watcher the same screen if anything changed.
pub fn Session.expect_model(edit self, command: Command, weaver: Str, watcher: Str) {
  home = if @on_loom.shafts.is_empty() { @shown.threading } else { @on_loom.shafts }
  outcome = model.outcome(command, @shown, @on_loom.shafts, @checked[weaver], @history)
  reply = send(weaver, command.line())
  (answer, screen) = reply.cut('\n')
  expect receive(watcher) == if command is :show { "" } else { screen else "" }

  if command is :threaded and answer == "OK" { @on_loom = @shown.threads() }
  after = if screen is some(text) { read_screen(text, @on_loom) } else { @shown }
  match outcome {
    :refused(refusal) => expect reply == refusal
    :exactly(expected) => expect answer == "OK" and after == expected
    :any_setup(expected, moves) => {
      expect answer == "OK" and model.moves(home, after.threading) == moves
      expect after == Shown {
        ..expected,
        threading: after.threading,
        ties: after.ties,
        treadling: after.treadling,
      }
    }
  }

  @checked[weaver] = model.checked_after(command, answer != "OK", @shown, after, @checked[weaver])
  if model.counts_for_undo(command, @shown, after) { @history.push(@shown) }
  @shown = after
}

pub fn Session.expect_on_opening(edit self, weaver: Str) {
  expect read_screen(accepted(weaver, "open {@shown.name}"), @on_loom) == @shown
  @checked[weaver] = @shown.threads()
}

type Event = mark | make_copy | mark_and_copy | restart

test "every reply and screen agrees with a plain model, through copies and restarts" (
  rounds: [([Command; 6], Event); 4],
) {
  stripes: Stripes = [Stripe { count: 1, letter: :r }, Stripe { count: 2, letter: :w }]
  plaid: List<Command> = if each(false, true) { [:warp(stripes), :weft(stripes)] } else { [] }
  with_server(() => {
    var session = Session("d0")
    var earlier = List<Session>()
    weavers = ["ana", "ixchel"]
    for command in plaid { session.expect_model(command, "ana", "ixchel") }
    for (commands, event) in rounds {
      for at, command in commands {
        session.expect_model(command, weavers[at % 2], weavers[1 - at % 2])
      }

      if event is :mark | :mark_and_copy {
        session.expect_model(:threaded, "ana", "ixchel")
        if not session.shown.is_threaded {
          session.expect_model(:show, "ana", "ixchel")
          session.expect_model(:threaded, "ana", "ixchel")
        }
      }

      if event is :make_copy | :mark_and_copy {
        earlier.push(session)
        session.shown = Shown { ..session.shown, name: "d{earlier.size}", is_threaded: false }
        session.history.clear()
        accept_all("ana", ["copy {session.shown.name}"])
        session.checked["ana"] = session.shown.threads()
        session.expect_on_opening("ixchel")
      }

      if event is :restart {
        power_loss()
        start([])
        for weaver in weavers {
          close(weaver)
          session.expect_on_opening(weaver)
        }
      }
    }

    for edit each in earlier { each.expect_on_opening("rosa") }
  })
}
