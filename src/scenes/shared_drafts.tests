// The drafts that scenes of several subjects start from.
import ../main { accept_all, send }
import ../reader { cloth_in }

pub const twill = "##..##.. .##..##. ..##..## #..##..#"

// Ana makes a twill on four shafts and five pedals, and Ixchel opens it.
pub fn share_twill() {
  accept_all("ana", ["new faja 4 5 8 4", "threading 1 2 3 4 1 2 3 4", "treadling 1 2 3 4"])
  accept_all("ana", ["tie 1 1 2", "tie 2 2 3", "tie 3 3 4", "tie 4 4 1"])
  expect cloth_in(send("ixchel", "open faja")) == twill
}

// Ana threads a warp that's the same from both ends, and mirrors its cloth.
pub fn thread_even_stripes() {
  accept_all("ana", ["new fija 4 4 4 2", "warp r 2w r", "threaded"])
  accept_all("ana", ["weft b", "warp r w w", "mirror threads"])
}
