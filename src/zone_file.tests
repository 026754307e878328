import system { FakeDisk }
import tasks

with Fs, Disk, FileInfo, FileControl = FakeDisk.new()

test "of several saves from the same version, just one goes through" {
  Fs.files["zone"] = copy "first".bytes
  results = simulate(only: [], () => tasks.map_index(3, writer => {
    replace("zone", "first", "by {writer}") catch e {
      expect e.reason is :changed
      return false
    }

    true
  }))

  expect results.count(is_saved => is_saved) == 1
  expect results.find(true) is some(winner) and open("zone") == "by {winner}"
}
