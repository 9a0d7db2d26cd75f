// How far the command of --run has got. Nothing here touches a process.

pub type Stage =
  | no_command  // There's no --run.
  | not_launched
  | running(pid: Int)
  | exited(code: Int)
  | killed(signal: Int)

pub spec fn Stage.is_launched(self) -> Bool { self is :running(_) | :exited(_) | :killed(_) }

pub table Stage.has_failed(self) -> Bool {
  :no_command or :not_launched or :running(_) or :exited(0) => false
  :exited(_) or :killed(_)                                  => true
}
