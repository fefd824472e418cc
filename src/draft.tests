import ./fixtures { strip_of }

// In `keys`, < and > are the arrows, and # is Backspace.
fn after(keys: Str) -> Draft {
  var draft = Draft.new(strip_of("will you marry me"))
  for key in keys.chars {
    match key {
      '<' => draft.move(-1)
      '>' => draft.move(1)
      '#' => draft.erase()
      else => draft.type_char(key)
    }
  }

  draft
}

fn captions(strip: Strip) -> Text { strip.tiles.map(each => each.caption()).join(" ") }

test "a space adds the picture that's named" {
  expect captions(after("WELL  ewe bear-b kn ").strip) == "well ewe bear-b knee"
}

test "a name that isn't a picture stays, to be corrected" {
  expect after("you ").strip.tiles.is_empty()
  expect after("you ").problem() == `No picture is called "you".`
  expect after("cat-c").problem() == `Subtract one of the sounds of "cat": k a t`
  expect after("eye-").problem() == `"eye" has only one sound, so it has none to spare.`
  expect after("you ###ewe").problem() is none
}

test "the arrows choose among the pictures that fit what's typed" {
  expect captions(after("ea> ea< ea>> cake-k> ").strip) == "earth earth ear cake-2nd k"
}

expect after("kn-").typed == "knee-"

test "with nothing typed, the arrows and Backspace edit the strip" {
  expect captions(after("well knee <ewe ").strip) == "well ewe knee"
  expect captions(after("well ewe knee <#<<#>>>#").strip) == "well"
}

test "the preview has the chosen picture, which the strip doesn't yet" {
  draft = after("knee <wel")
  expect captions(draft.preview()) == "well knee" and captions(draft.strip) == "knee"
}
