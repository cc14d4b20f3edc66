import sim
import system { FakeDisk }
import tasks
import ./sketch { workbook_of }

with Fs, Disk, FileInfo, FileControl = FakeDisk.new()

fn version(rate: Int) -> Frozen<Workbook> {
  Frozen.of(workbook_of("A {rate}; .Goods; Freight; Discount"))
}

fn on_disk() -> Frozen<Workbook> { Store.open("book.json").saved_book }

test "a save doesn't overwrite what another run has saved" {
  var first = Store.open("book.json"), second = Store.open("book.json")
  first.save("book.json", version(1))
  expect second.save("book.json", version(2)) fails Failure { .. }
  first.save("book.json", version(3))
  expect on_disk() == version(3) and second.is_behind(version(2).value)
}

test "a save that fails leaves a whole workbook, and the next one goes through" {
  var file = Store.open("book.json")
  file.save("book.json", version(1))
  simulate(() => file.save("book.json", version(2)) catch _ {})
  expect on_disk() == version(1) or on_disk() == version(2)

  file.save("book.json", version(3))
  Disk.restart(Sim.below(9))
  expect on_disk() == version(3) and not file.is_behind(version(3).value)
}

fn try_save(opened: Store, rate: Int) -> Bool {
  var file = copy opened
  file.save("book.json", version(rate)) catch _ { return false }
  true
}

test "of two runs that save at once, one that's told it has saved is the one on the disk" {
  opened = Store.open("book.json")
  (first, second) = simulate(() => tasks.all(() => try_save(opened, 1), () => try_save(opened, 2)))
  expect not first or on_disk() == version(1)
  expect not second or on_disk() == version(2)
}

test "of three runs that save at once on a sound disk, just one succeeds" {
  opened = Store.open("book.json")
  results = simulate(only: [], () => tasks.map([0, 1, 2], rate => try_save(opened, rate)))
  expect results.count(has_saved => has_saved) == 1
  expect results.find(true) is some(rate) and on_disk() == version(rate)
}

test "a crash during a save, and then a power cut, leave a whole workbook" {
  expect try_save(Store.open("book.json"), 1)
  opened = Store.open("book.json")
  has_saved = simulate(() => sim.with_crashes(() => try_save(opened, 2)))
  Disk.restart(Sim.below(9))
  expect on_disk() == version(2) or (not has_saved and on_disk() == version(1))
}

test "a file that can't be read isn't taken for a new workbook" {
  io.make_folders("book.json")
  expect Store.open("book.json") fails Failure { .. }
}
