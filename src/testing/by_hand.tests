// What somebody might do to a simulated station's folders while its worker runs.
import io
import server/scenarios

pub fn is_there(path: Path) -> Bool {
  scenarios.main_host().run_function(() => io.exists(path) catch _ { panic("the disk is sound") })
}

pub fn move_folder(from: Path, to: Path) {
  scenarios.main_host().run_function(() => {
    io.rename(from, to, durable: false) catch _ { panic("the disk is sound") }
  })
}

// Like `rm -r`, it has to be run again if the worker adds a file meanwhile.
pub fn remove_folder(path: Path) {
  while is_there(path) {
    scenarios.main_host().run_function(() => {
      io.remove_tree(path, durable: false) catch e {
        if e.reason is not :not_empty { panic("the disk is sound") }
      }
    })
  }
}

// Either way, it's no longer there.
pub type Loss = moved | removed

pub fn lose_folder(path: Path, loss: Loss) {
  match loss {
    :moved => move_folder(path, "archive")
    :removed => remove_folder(path)
  }
}
