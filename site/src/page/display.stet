// Whether the viewer can see the lake, which takes a GPU and then a first frame.
import gpu
import ./painter

// The page starts by `seeking_gpu`, and does so again whenever it loses one. `no_gpu` means that
// the browser has said it has none, and `blank` that there's one on which nothing has been drawn
// yet.
pub type Status = seeking_gpu | no_gpu | blank | showing_lake

pub var status = Status.seeking_gpu

pub fn note_frame_drawn() { @status = :showing_lake }

// A browser may take its GPU away, as after a long sleep, and then have none for a while.
task find_gpu {
  loop {
    if await gpu.start() {
      @status = :blank
      await gpu.lost()
      @status = :seeking_gpu
      painter.end_stroke(:lake_gone)
    } else {
      @status = :no_gpu
    }

    await sleep(2s)
  }
}
