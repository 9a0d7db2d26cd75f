import system { Disks, FakeDisk }
import ./shell { show_process }

with Fs, Disk, Disks, FileInfo, FileControl = FakeDisk.new()

test "a group runs while its leader or any other member does, and a zombie doesn't" {
  (leader_runs, child_runs) = (each(true, false), each(true, false))
  show_process(50, 50, leader_runs)
  show_process(each(7, 51), 50, child_runs)
  show_process(52, 52, true)
  io.make_folders("/proc/53")  // This one has gone since it was listed.
  io.make_folders("/proc/sys")
  expect activity_of(50) == if leader_runs or child_runs { :running } else { :ended }
}

test "a /proc that doesn't show the leader says nothing of its group" {
  if each(true, false) { show_process(50, 49, false) }
  expect activity_of(50) == :unknown
}

test parse_status {
  "9 (sh) S 1 7 7 0 -1 0 0 0 0 0 0 0 0 0 20 0 1 0" => Status { group: 7, is_running: true }
  "9 (sh) T 1 7 7 0 -1 0 0 0 0 0 0 0 0 0 20 0 1 0" => Status { group: 7, is_running: true }
  "9 (sh) Z 1 7 7 0 -1 0 0 0 0 0 0 0 0 0 20 0 1 0" => Status { group: 7, is_running: false }
  "9 (sh) Z 1 7 7 0 -1 0 0 0 0 0 0 0 0 0 20 0 2 0" => Status { group: 7, is_running: true }
  "9 (a) Z 1\n2) S 1 7 7 0 -1 0 0 0 0 0 0 0 0 0 20 0 1 0" => Status { group: 7, is_running: true }
  "" => none
}
