// Handles one weaver's connection. A change is confirmed only once it's on disk.
import cores
import net
import tasks
import server/listener
import server/rules
import ./checked { Checked }
import ./draft { Draft }
import ./name { Name }
import ./protocol { Request, max_line_size }
import ./refusals { Refusal }
import ./screen
import ./setup
import ./state { CatalogError, Handle, database }

const max_picture_memory = 4 << 20  // The largest cloth has a million crossings.

pub const options: listener.Options = listener.Options {
  files_per_connection: 0,
  memory_per_connection: max_picture_memory,  // Once it's drawn, even a colored screen is 2 MB.
  limits: tasks.Limits { cpu: :per_slice(10s), memory: 64 << 20 },
  idle_timeout: 10m,
  read_timeout: 1m,
  shutdown_timeout: 4s,
}

// The draft that a weaver has open. Each command that asks for a screen starts a new View.
data View {
  handle: Handle,
  shown: Draft? = none,  // the version that was last sent to their screen
  checked: Checked = :awaiting_screen,
}

data Weaver { view: View? = none, is_done: Bool = false }

pub fn handle_connection(edit connection: listener.Connection) {
  var weaver = Weaver {}
  while not weaver.is_done {
    line = next_line(edit connection, edit weaver.view).utf8_lossy()
    if line.is_blank() { continue }
    reply = weaver.answer(line)
    connection.send("{reply}\n")
  }
}

pub fn send_goodbye(socket: net.Conn, reason: listener.EndReason) {
  match reason {
    :full => _ = Net.write(socket, "{refusals.busy}\n")
    :too_long => _ = Net.write(socket, "{refusals.too_long}\n")
    :draining | :idle | :stopped(_) | :closed | :aborted => {}
  }
}

// ## Reading lines, and sending screens meanwhile

fn next_line(edit connection: listener.Connection, edit view: View?) -> List<u8> {
  if edit view is some(open) {
    if follow(edit connection, edit open) is some(line) { return line }
    connection.send("deleted {open.handle.name}\n")
    view = none
  }

  connection.mark_idle()  // A shutdown doesn't wait for a connection that is between requests.
  connection.read_line(max_line_size)
}

// Keeps the screen up to date until the weaver sends a line. One who falls behind skips to the
// latest version, so nothing queues up for a slow reader. Returns none if the draft is deleted.
fn follow(edit connection: listener.Connection, edit view: View) -> List<u8>? {
  connection.idle_timeout = forever  // A weaver may only watch. TCP keepalive drops a dead one.
  loop {
    draft = try database.state().draft(view.handle)
    if view.shown != some(draft) {
      send_screen(edit connection, view.handle.name, draft)
      view.checked.note_screen(draft)
      view.shown = draft
    }

    news = database.watch(state => state.draft(view.handle) != view.shown) catch failure {
      Log.line("can't watch a draft: {failure}")
      fail listener.EndReason.aborted
    }

    connection.mark_idle()
    line = connection.read_line_or(max_line_size, news.key, () => news.is_due()) else continue
    return line
  }
}

// One edit has every watcher draw a screen, so that's kept off the core that serves the commands.
fn send_screen(edit connection: listener.Connection, name: Name, draft: Draft) {
  pictures = if draft.colors.are_natural() { 1 } else { 2 }  // the cloth, and perhaps its face
  connection.reserve_memory(pictures * max_picture_memory)
  text = cores.compute(() => screen.render(name, draft)) else fail listener.EndReason.aborted
  connection.send(text)
}

// ## Answering a line

fn Weaver.answer(edit self, line: Str) -> Text {
  refusals.word_failures(() => @run(protocol.parse(line))) catch Refusal { reply } {
    @refuse(line, reply)
  }
}

// A weaver's next lines may have been sent already, trusting that this one would be accepted. This
// keeps them from doing harm, and returns all that she's told.
fn Weaver.refuse(edit self, line: Str, refusal: Str) -> Text {
  match protocol.purpose_of(line) {
    // The client may be speaking another protocol, so its later lines mustn't run as commands.
    none => @is_done = true

    // The lines were meant for the draft that couldn't be opened, so they mustn't reach another.
    some(:opens) => if @view.take() is some(closed) {
      return "{refusal}\nclosed {closed.handle.name}"
    }
    some(:edits) => if edit @view is some(open) { open.checked.note_refused_edit() }
    some(:other) => {}
  }

  refusal
}

fn Weaver.run(edit self, request: Request) -> Text {
  match request {
    :quit => @is_done = true
    :help => return listing(protocol.help())
    :list => return listing(database.state().names())
    :new(name, loom, threads, rows) => {
      plain = setup.plain_weave(loom, threads, rows)
      handle = database.change(
        rules.no_caller(),
        (state, tx) => state.add(name, Draft(tx.new_id(), plain)),
      )
      @view = View { handle }
    }
    :open(name) => @view = View { handle: database.state().open(name) }
    :copy(name) => {
      original = @opened().handle
      handle = database.change(
        rules.no_caller(),
        (state, tx) => state.add_copy(original, name, tx.new_id()),
      )
      @view = View { handle }
    }
    :delete(name) => database.change(rules.no_caller(), (state, _) => state.delete(name))
    :show => @view = View { handle: @opened().handle }
    :mark_threaded => {
      open = @opened()
      update(open.handle, draft => open.checked.mark(edit draft))
    }
    :set_float_limit(limit) => update(@opened().handle, draft => { draft.float_limit = limit })
    :change(change) => {
      edit open = @view else fail CatalogError.none_open
      open.checked = database.change(
        rules.no_caller(),
        (state, _) => open.checked.make_edit(edit state, open.handle, change),
      )
    }
  }

  "OK"
}

// The change is made to the latest version of the draft, which may be newer than the one shown.
fn update<E: Copy + Owned>(handle: Handle, change: pure fn(edit Draft) fails E uses nothing) {
  database.change(rules.no_caller(), (state, _) => state.update(handle, change))
}

fn Weaver.opened(self) -> read View { @view else fail CatalogError.none_open }

fn listing(lines: [Text]) -> Text {
  var text = "OK {lines.size}"
  for line in lines { text.add("\n{line}") }
  text
}
