// Runs the built server on real sockets, with the largest loom and cloth, and several watchers.
import exec
import net
import settings
import server/listener

const length = 1_000
const parts = 64

fn read_line(edit weaver: listener.Connection) -> Text { weaver.read_line(1 << 16).utf8_lossy() }

// Reads one screen, and returns the rows of its cloth, and then any of its face.
fn read_cloth(edit weaver: listener.Connection) -> List<Text> {
  var rows = List<Text>()
  loop {
    line = read_line(edit weaver)
    if line == "end" { return rows }
    words = line.words().list()
    if words is [number, row, ..] and number[0].is_digit() and row[0] is '#' | '.' | 'a'..='z' {
      rows.push(row)
    }
  }
}

fn ask(edit weaver: listener.Connection, line: Str, expected: Str) {
  weaver.send("{line}\n")
  reply = read_line(edit weaver)
  if reply != expected { panic("{line.first_bytes(20)} got {reply}") }
}

fn expect_cloth(edit weaver: listener.Connection, expected: [Text]) {
  if read_cloth(edit weaver) != expected { panic("a screen shows the wrong cloth") }
}

// The first weaver makes the edit, and all of them have to see the cloth.
fn change(edit weavers: List<listener.Connection>, line: Str, expected: [Text]) {
  ask(edit weavers[0], line, "OK")
  for edit weaver in weavers { expect_cloth(edit weaver, expected) }
}

// The first weaver has to look before her mark is accepted.
fn check_and_mark(edit weavers: List<listener.Connection>, expected: [Text]) {
  ask(edit weavers[0], "threaded", "ERR unchecked: check the draft with show first")
  ask(edit weavers[0], "show", "OK")
  expect_cloth(edit weavers[0], expected)
  change(edit weavers, "threaded", expected)
}

fn picture(is_warp_on_top: fn(Int, Int) -> Bool) -> List<Text> {
  List.filled_by(length, row => {
    List.filled_by(length, thread => if is_warp_on_top(row, thread) { "#" } else { "." }).join("")
  })
}

fn paint(rows: [Text]) -> Text { "paint 1 1 {rows.join(" ")}" }

// The first weaver starts a draft, and the others open it. Returns its cloth.
fn start_draft(edit weavers: List<listener.Connection>, name: Str) -> List<Text> {
  plain = picture((row, thread) => (row + thread) % 2 == 0)
  for at in 0..weavers.size {
    line = if at == 0 { "new {name} {parts} {parts} {length} {length}" } else { "open {name}" }
    ask(edit weavers[at], line, "OK")
    expect_cloth(edit weavers[at], plain)
  }

  plain
}

fn edit_largest_draft(edit weavers: List<listener.Connection>) {
  _ = start_draft(edit weavers, "corte")
  diagonal = picture((row, thread) => row == thread)
  ask(edit weavers[0], paint(diagonal), "ERR too_small: needs 1000 shafts and 1000 pedals")

  twill = picture((row, thread) => (row + thread) % parts < 20)
  change(edit weavers, paint(twill), twill)
  change(edit weavers, "size 999 999", twill[..999].map(row => "{row[..999]}"))
  change(edit weavers, "size {length} {length}", twill)
  ask(edit weavers[0], "loom 63 64", "ERR too_small: needs 64 shafts")
  check_and_mark(edit weavers, twill)

  mirrored = picture((row, thread) => (row + length - 1 - thread) % parts < 20)
  change(edit weavers, "mirror threads", mirrored)
  change(edit weavers, "undo", twill)

  ask(edit weavers[0], "copy corte-2", "OK")
  expect_cloth(edit weavers[0], twill)
  ask(edit weavers[0], "mirror threads", "OK")
  expect_cloth(edit weavers[0], mirrored)
}

fn face_of(cloth: [Text], warp: Str, weft: Str) -> List<Text> {
  List.filled_by(length, row => {
    colors = List.filled_by(length, at => if cloth[row][at] == '#' { warp[at] } else { weft[row] })
    colors.utf8_lossy()
  })
}

fn color_largest_draft(edit weavers: List<listener.Connection>) {
  plain = start_draft(edit weavers, "cuadros")

  // These lines have about as many stripes as fit, and the second's add up to 174 million rows.
  warp = "rw".repeat(length / 2)
  change(
    edit weavers,
    "warp{" r w".repeat(262_000)}",
    plain + face_of(plain, warp, "n".repeat(length)),
  )
  change(
    edit weavers,
    "weft{" 1000b".repeat(174_000)}",
    plain + face_of(plain, warp, "b".repeat(length)),
  )
  weft = "b" + "g".repeat(length - 1)
  change(edit weavers, "dye rows 2 {length} g", plain + face_of(plain, warp, weft))

  twill = picture((row, thread) => (row + thread) % parts < 20)
  face = face_of(twill, warp, weft)
  change(edit weavers, paint(face), twill + face)
  ask(
    edit weavers[0],
    paint(face[..length - 1] + ["{face[length - 1][..length - 1]}z"]),
    "ERR color: no yarn at row 1000 thread 1000 has that color",
  )

  mirrored = (twill + face).map(row => row.bytes.reversed().utf8_lossy())
  change(edit weavers, "mirror threads", mirrored)
  change(edit weavers, "size 1 1", [mirrored[0][..1], mirrored[length][..1]])
  change(edit weavers, "undo", mirrored)
  check_and_mark(edit weavers, mirrored)
  ask(
    edit weavers[0],
    "undo",
    "ERR threaded: the loom is threaded, and that needs 999 threads rethreaded",
  )
  ask(
    edit weavers[0],
    "mirror threads",
    "ERR threaded: the loom is threaded, and that needs 1000 threads replaced",
  )
}

fn main() {
  program = Env.get("PROGRAM") else panic("PROGRAM isn't set")
  port = settings.port("PORT") else panic("PORT isn't set")
  command = exec.any_program(program, ["--listen", "127.0.0.1:{port}"])
  :started(server) = exec.start(command, exec.Start { output: :pipe, error: :inherit })
    else panic("the server didn't start")
  if Exec.stream(server, :output)?.next() is none { panic("the server didn't start") }

  sockets = List.filled_by(20, _ => net.connect("127.0.0.1", port))
  var weavers = sockets.map(socket => listener.wrap_outgoing(socket.id(), 60s))
  edit_largest_draft(edit weavers)
  color_largest_draft(edit weavers)

  if exec.stop(server, :term, 10s) is not :exited(0) { panic("the server didn't stop cleanly") }
}
