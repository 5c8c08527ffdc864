import random
import system { FakeDisk }
import ./samples { Edit, drawn_by, smiles }

with Fs, Disk, FileInfo, FileControl = FakeDisk.new()

test "a power cut during a save leaves the old sketch or the new one" {
  var file = open("work.json").0
  file.save(smiles("C"))
  Disk.power_loss_after = each(0..10)
  file.save(smiles("CO")) catch _ {}
  Disk.restart(each(0..10))

  found = open("work.json").1
  expect found == smiles("CO") or (found == smiles("C") and not file.holds(smiles("CO")))
}

test "a save that fails at any step isn't later mistaken for another program's" {
  var file = open("work.json").0
  file.save(smiles("C"))
  Fs.failing_changes = [each(0..10)]
  file.save(smiles("CO")) catch _ { expect not file.holds(smiles("C")) }

  Fs.failing_changes = []
  file.save(smiles("CN"))
  expect open("work.json").1 == smiles("CN")
}

test "a file is up to date only if it reads back as the drawing" (edits: List<Edit>, seed: u64) {
  var file = open("work.json").0, rng = random.new(seed), shuffled = copy edits
  file.save(drawn_by(edits))

  // The same edits in another order often leave the same atoms, in another order.
  rng.shuffle(edit shuffled)
  drawing = drawn_by(shuffled)
  saved = open("work.json").1
  is_up_to_date = saved == drawing and saved.atoms.keys() == drawing.atoms.keys()
  expect file.holds(drawing) == is_up_to_date and file.lacks_work_in(drawing) != is_up_to_date
}
