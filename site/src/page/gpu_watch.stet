// Finds a GPU. A browser may take it away, as after a long sleep, and then have none for a while.
import gpu

// This is none until the browser has answered, and again just after a loss.
pub var has_gpu: Bool? = none

// A GPU can go and come back between two frames of a hidden tab, so the losses are counted.
pub var losses = 0

// While there's no GPU, this is a number that tells the present outage from any other.
pub live outage: Int? = if @has_gpu == true { none } else { @losses }

task find_gpu {
  loop {
    @has_gpu = await gpu.start()
    if @has_gpu == true {
      await gpu.lost()
      @has_gpu = none
      @losses += 1
    }

    await sleep(2s)
  }
}
