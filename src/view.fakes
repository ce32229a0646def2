// Each test in a file that says `with view` gets an empty notebook on a fake disk.
import semaphore { Semaphore }
import system { FakeDisk }
import ./samples { at_home }

with Env = at_home(),
  Fs, Disk, FileInfo, FileControl = FakeDisk.new(),
  keeper.Turns = Semaphore.new(1)
