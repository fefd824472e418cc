import sim
import system { FakeDisk }
import tasks
import ./fixtures { strip_of }

with Fs, Disk, FileInfo, FileControl = FakeDisk.new()

fn saved_messages() -> List<Text> {
  var found = List<Text>()
  for name in names("strips") { found.push(open("strips/{name}").message.text) }
  found
}

test "strips are listed in the order that they were saved" {
  expect names("strips").is_empty()
  texts = List.filled_by(11, count => "{"no ".repeat(count)}yes")
  for text in texts { _ = save("strips", strip_of(text)) }
  expect saved_messages() == texts
}

test "a file that's already there is left alone" {
  Fs.files["strips/strip-1.txt"] = copy "shopping list".bytes
  expect save("strips", strip_of("hi")).display() == "strips/strip-2.txt"
  expect Fs.files["strips/strip-1.txt"] == "shopping list"
  expect open("strips/strip-1.txt") fails CantOpen { reason: "it isn't a strip" }
}

test "strips that are saved at the same time are all kept, whatever fails" {
  texts: List<Text> = ["one", "two", "three"]
  were_saved = simulate(() => tasks.map(texts, text => {
    _ = save("strips", strip_of(text)) catch _ { return false }
    true
  }))

  Disk.restart(Sim.below(9))
  for at, text in texts {
    if were_saved[at] { expect saved_messages().has(text) }
  }
}

// The test above would pass if saves that met each other just failed.
test "with nothing failing, saves at the same time all succeed, each under the name that it gives" {
  texts: List<Text> = ["one", "two", "three"]
  paths = simulate(only: [], () => tasks.map(texts, text => save("strips", strip_of(text))))
  expect names("strips") == ["strip-1.txt", "strip-2.txt", "strip-3.txt"]
  for at, text in texts { expect open(paths[at]) == strip_of(text) }
}
