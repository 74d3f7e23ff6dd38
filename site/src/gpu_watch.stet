// Finds the browser's GPU. A browser may take it away, as after a long sleep, and then have none
// for a while.
import gpu

// A GPU is `awaited` until the browser answers, at the start and again after each loss, and the
// page's words stay up meanwhile. It's `missing` while the answer is that there's none, and the
// page then says so.
pub type Availability = awaited | ready | missing

pub var availability = Availability.awaited

// A hidden tab may lose one GPU and find another between two frames. Only this count shows that.
pub var losses = 0

task find_gpu {
  loop {
    is_found = await gpu.start()
    @availability = if is_found { :ready } else { :missing }
    if is_found {
      await gpu.lost()
      @availability = :awaited
      @losses += 1
    }

    await sleep(2s)
  }
}
