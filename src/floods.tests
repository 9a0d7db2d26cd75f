import io
import sim
import system { FakeDisk }
import tasks
import unix

with Fs, Disk, FileInfo, FileControl = FakeDisk.new()

fn backlog_of(busy: Int, calm: Int) -> Backlog {
  var backlog = Backlog.new()
  for _ in 0..busy { backlog.add(unix.Change { id: 1, kind: :written }) }
  for _ in 0..calm { backlog.add(unix.Change { id: 2, kind: :written }) }
  backlog
}

test "only the busy folder's watch is suspended, and sooner while the flood goes on" {
  var floods = Floods.new()
  expect floods.find(backlog_of(5000, 10)) == []
  expect floods.find(backlog_of(9000, 10)) == [1]
  expect floods.find(backlog_of(200, 10)) == [1]
  _ = tasks.sleep(2s)
  expect floods.find(backlog_of(200, 10)) == []
}

test "a backlog's summary has the first and the last of each event, in order" {
  var backlog = Backlog.new()
  for move_id, id in [1, 2, 1, 3, 1, 2, 2, 1] {
    backlog.add(unix.Change { id, kind: :moved_here, move_id })
  }

  expect backlog.summary().map(change => change.id) == [1, 2, 3, 2, 1]
}

// What a gap shows of the names `ready` and `lock`, if this file is saved in it.
fn Floods.after_saving(edit self, name: Str) -> List<Trace> {
  _ = tasks.sleep(130ms)
  since = Clock.now()
  io.save("d/{name}", "", durable: false)
  ["ready", "lock"].map(
    part => @trace(route.Step { folder: "d", name: part, is_last: true }, since)
  )
}

test "a missing name is suspected until others keep changing, and a file goes by its own time" {
  sim.set_max_delay(0ms)
  io.make_folders("d")
  var floods = Floods.new()
  expect floods.after_saving("ready") == [:disturbed, :disturbed]
  expect floods.after_saving("other") == [:untouched, :disturbed]
  expect floods.after_saving("other") == [:untouched, :hidden]
  expect floods.after_saving("ready") == [:disturbed, :hidden]
  _ = tasks.sleep(1s)
  expect floods.after_saving("other") == [:untouched, :disturbed]
}
