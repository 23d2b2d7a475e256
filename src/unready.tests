// Follows `unready` from the line that's typed to the text that each cook is sent, on a fixed deal.
import ./transcript { layout, takes, total }
import ./waterfront { World, ann, bob }

const reopened = "ann isn't ready after all. Waiting for ann, bob.\n"
const prompt = "> Lay your grill with put SKEWER SPOT and flip SKEWER BEAT, then type ready.\n"

// Ann has the prawns, the mishkaki and the naan.
fn at_the_grills() -> World {
  var night = World.with_deal()
  _ = night.send(ann, "divide 1 5 8")
  _ = night.send(bob, "pick B")
  night
}

test "a cook can take back ready, and the crowd waits for her new layout" {
  var night = at_the_grills()
  first_prompt = night.told(ann).cut_text("Waiting for ann, bob.\n").1 else panic("no news")
  _ = night.send(ann, "ready")
  expect night.send(ann, each("put 8 b1", "flip 8 1", "ready"))
    == "! You've said ready, so your grill is set. Type unready to change it.\n"
  expect night.told(bob) == "ann is ready. Waiting for bob.\n"

  told = night.send(ann, "unready")
  expect told == "{reopened}{first_prompt}"
  expect told.ends_with("{prompt}This turn ends in 60 seconds.\n")
  expect layout(told) == "prawns a1 8/12, mishkaki a2 12/12, naan a3 12/16"
  expect total(told) == "6,000, from Tatu."
  expect night.told(bob) == reopened

  expect night.send(bob, "ready") == "bob is ready. Waiting for ann.\n"
  expect night.told(ann) == "bob is ready. Waiting for ann.\n"
  sales = night.send(ann, "put 8 b1\nready")
  expect takes(sales, "ann", "9,000") and takes(sales, "bob", "4,000")
}

test "only a cook who is ready can take it back, and only until the crowd is served" {
  var night = at_the_grills()
  _ = night.send(ann, "ready")
  expect night.send(bob, "unready") == "! You haven't said ready.\n"
  expect night.told(ann) == ""
  expect takes(night.send(bob, "ready"), "ann", "6,000")
  expect night.send(ann, "unready") == "! It isn't time to grill.\n"
}

test "a cook can change her mind again, and is announced each time" {
  var night = at_the_grills()
  laid = night.send(ann, "put 8 b1\nflip 1 5")
  _ = night.told(bob)
  for _ in 0..3 {
    expect night.send(ann, "ready\nunready").starts_with("{reopened}{laid}{prompt}")
    expect night.send(ann, "unready") == "! You haven't said ready.\n"
    expect night.told(bob) == "ann is ready. Waiting for bob.\n{reopened}"
  }
}

test "unready doesn't change whether a cook has begun to lay" {
  var night = at_the_grills()
  _ = night.send(ann, "put 8 b2\nready\nunready\nleave")
  sales = night.send(bob, "ready")
  for served in ["prawns 8/12", "mishkaki 12/12", "naan 12/16"] {
    expect sales.contains("ann's {served}")
  }

  // The house lays a grill that she hasn't touched, just as if she had only left.
  untouched = ["leave", "ready\nunready\nleave"].map(lines => {
    var other = at_the_grills()
    _ = other.send(ann, lines)
    other.send(bob, "ready").cut_text("== Round 2").0.lines().join("\n")
  })

  expect untouched[1] == untouched[0] and not untouched[1].contains("ann's naan 12/16")
}

test "during the draft it isn't time for unready, even with a practice grill" {
  var night = World.with_deal()
  _ = night.send(ann, each("look", "try 1 5 8", "divide 1 5 8", "divide 1 5 8\ntry A"))
  expect night.send(each(ann, bob), "unready") == "! It isn't time to grill.\n"
}

test "a reopened grill is cooked as it lies when the turn ends" {
  var night = at_the_grills()
  _ = night.send(ann, "ready\nunready\nput 8 b1")
  _ = night.send(bob, "ready")
  night.undergo(:time_is_up)
  told = night.told(bob)
  expect told.starts_with("ann is out of time.\n") and takes(told, "ann", "9,000")
}
