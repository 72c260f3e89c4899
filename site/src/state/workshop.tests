import random
import test_tabs { BrowserTab, becomes_true, css, open_tab, wait }
import ../helpers {
  begin_stroke, cells, choose, draw, draw_gorge, drawn_rope, open_cables, open_gorge, parts,
  progress, saved, scribble,
}
import ../shapes { vee }

with test_tabs

const first_example: List<Text> = ["Rope 1", "Rope 2", "Rope 3", "Walkway 1", "Ties 1"]

test "a drawing is still there after a reload, and so is an undo" {
  set_time_limit(2m)
  tab = open_cables()
  draw(tab, scribble)
  draw(tab, [(7.5, 12.0), (11.0, 12.0)])
  tab.click("Undo")
  length = drawn_rope(tab, 1).length()
  tab.reload()
  expect parts(tab) == ["Rope 1", "Rope 2", "Ties 1"]
    and drawn_rope(tab, 1).length().is_near(length, 0.05)

  tab.click("Draw your own")
  tab.reload()
  expect tab.count(css(".cliff")) == 0 and tab.attribute("Cliff", "aria-pressed") == "true"
}

test "a redo is saved too, and the loads are worked out again for it" {
  set_time_limit(2m)
  tab = open_gorge()
  draw(tab, vee)
  with_rope = saved(tab)
  tab.click("Undo")
  wait(2s)
  expect saved(tab) != with_rope
  tab.click("Redo")
  wait(2s)
  expect saved(tab) == with_rope
  expect cells(tab)[2..] == ["71 kg", "3"]
}

test "a saved drawing that breaks the rules gives way to the example" {
  set_time_limit(3m)
  tab = open_gorge()
  draw(tab, [(8.0, 6.0), (16.0, 11.995), (24.0, 6.0)])
  draw(tab, [(16.0, 12.0), (16.0, 15.0)])
  text = saved(tab)
  damaged = each(
    text.first_bytes(200),
    text.replace(`"length":2000`, `"length":1500`),
    text.replace(`"rope":0`, `"rope":7`),
    text.replace(`"order":[0,1]`, `"order":[1,0]`),
  )

  expect damaged != text
  tab.store(:local, "design", damaged, is_heard: false)
  tab.reload()
  expect parts(tab) == first_example
}

// This is the form that drawings were saved in when a knot had to be on an older rope.
const earlier_save = `{"left":{"side":"left","ground":[{"x":0,"y":6},{"x":8,"y":6}],"face":[{"x":8,"y":6},{"x":8,"y":19}]},"right":null,"rigging":{"ropes":[[0,{"length":500,"start":{"anchor":{"side":"left","x":800,"y":600}},"finish":"loose"}],[1,{"length":300,"start":{"knot":{"rope":0,"place":200}},"finish":"loose"}]],"order":[0,1],"next_id":2}}`

test "an earlier save still opens, but not once its ropes are tied in a ring" {
  set_time_limit(2m)
  tab = open_tab("/")
  tab.store(:local, "design", earlier_save, is_heard: false)
  tab.reload()
  expect tab.texts(css(".ledger td:nth-child(2)")) == ["5.0 m", "3.0 m"]

  ring =
    earlier_save.replace(`600}},"finish":"loose"`, `600}},"finish":{"knot":{"rope":1,"place":100}}`)
  tab.store(:local, "design", ring, is_heard: false)
  tab.reload()
  expect parts(tab) == first_example
}

test "two tabs show one drawing, even if it changes under a tug" {
  set_time_limit(2m)
  tab = open_gorge()
  draw(tab, vee)
  tab.click("Tug")
  other = open_tab("/")
  begin_stroke(tab, [(16.0, 11.7), (16.0, 9.0)])
  other.click("Draw your own")
  wait(1s)
  tab.pointer_up()
  expect tab.count(css(".cord")) == 0 and tab.is_disabled("Undo")
}

fn offers_last_drawing(tab: BrowserTab) -> Bool {
  tab.click("Examples")
  expect tab.is_visible("Grass bridge")
  is_offered = tab.is_visible("My last drawing")
  tab.press("escape")
  is_offered
}

fn first_length(tab: BrowserTab) -> Text { cells(tab)[1] }

test "my last drawing outlasts two examples and a reload, and bringing it back can be undone" {
  set_time_limit(2m)
  tab = open_tab("/")
  tab.set_frame_rate(20)
  expect not offers_last_drawing(tab)
  choose(tab, "Grass bridge")
  tab.click("Draw your own")
  expect not offers_last_drawing(tab)

  draw_gorge(tab)
  draw(tab, vee)
  mine = saved(tab)
  choose(tab, "Grass bridge")
  choose(tab, "Cat's cradle")
  cradle = parts(tab)
  tab.reload()
  expect offers_last_drawing(tab)

  choose(tab, "My last drawing")
  wait(4s)
  expect cells(tab) == ["Rope 1", "20.0 m", "71 kg", "3"]
  expect tab.count(css(".cliff")) == 2 and saved(tab) == mine
  tab.click("Undo")
  expect parts(tab) == cradle and cradle.size == 7

  // That example was read back from storage, and still wasn't taken for a drawing of my own.
  choose(tab, "My last drawing")
  expect saved(tab) == mine
}

test "my last drawing changes places with another of my own" {
  set_time_limit(2m)
  tab = open_gorge()
  draw(tab, vee)
  tab.click("Draw your own")
  draw_gorge(tab)
  draw(tab, [(8.0, 6.0), (16.0, 8.0), (24.0, 6.0)])
  for length in ["20.0 m", "16.5 m"] {
    choose(tab, "My last drawing")
    expect first_length(tab) == length
  }
}

// The page shows a rope of 20.0 m, and the drawing that's kept has one of 17.1 m.
fn open_second_drawing() -> BrowserTab {
  tab = open_gorge()
  draw(tab, [(8.0, 6.0), (16.0, 9.0), (24.0, 6.0)])
  tab.click("Draw your own")
  draw_gorge(tab)
  draw(tab, vee)
  tab
}

fn lengths(tab: BrowserTab) -> Text { tab.texts(css(".ledger td:nth-child(2)")).join(", ") }

test "undoing or redoing a look at my last drawing keeps both drawings through a reload" {
  set_time_limit(3m)
  (presses, shown, kept) = each(
    ("Undo", "20.0 m", "17.1 m"),
    ("Undo Redo", "17.1 m", "20.0 m"),
    ("Undo Undo", "", "17.1 m"),
  )

  tab = open_second_drawing()
  choose(tab, "My last drawing")
  for button in presses.words() { tab.click(button) }
  tab.reload()
  expect lengths(tab) == shown and tab.count(css(".cliff")) == 2
  choose(tab, "My last drawing")
  expect lengths(tab) == kept
}

test "a drawing that's cleared in another tab can be brought back in this one" {
  set_time_limit(2m)
  tab = open_gorge()
  draw(tab, vee)
  other = open_tab("/")
  other.click("Draw your own")
  other.close()
  wait(1s)
  expect tab.count(css(".cord")) == 0
  choose(tab, "My last drawing")
  expect first_length(tab) == "20.0 m"
}

test "the chosen party stays when the drawing is replaced, and it's they who cross" {
  set_time_limit(2m)
  tab = open_gorge()
  draw(tab, vee)
  tab.click("Porter")
  choose(tab, "Grass bridge")
  expect tab.attribute("Porter", "aria-pressed") == "true"
  expect becomes_true(40s, () => progress(tab) == "It held, and the porter is safely across.")

  tab.click("Draw your own")
  choose(tab, "My last drawing")
  wait(4s)
  expect cells(tab) == ["Rope 1", "20.0 m", "110 kg", "5"]
}

type Move = add_rope | open_example | clear | bring_back | reload | change_tabs

// The rope starts well inside the left cliff, which is drawn first if there's none.
fn add_rope(tab: BrowserTab, meters: F64) {
  if tab.count(css(".cliff")) == 0 { draw(tab, [(2.0, 6.0), (8.0, 6.0), (8.0, 18.5)]) }
  tab.click("Rope")
  draw(tab, [(2.0, 12.0), (2.0, 12.0 + meters)])
}

test "whatever is done in two tabs, the last of my drawings to be replaced is the one that's kept" {
  set_time_limit(10m)
  var rng = random.new(each(0..4))
  var tab = open_gorge(), other = open_tab("/")
  other.set_frame_rate(20)
  var is_mine = false, kept: Text? = none
  for step in 0..14 {
    (move, before) = (Move.all[rng.below(Move.all.size)], saved(tab))
    match move {
      :add_rope => {
        add_rope(tab, 1.0 + F64(step) / 4.0)
        is_mine = true
      }
      :open_example | :clear => {
        if move == :clear {
          tab.click("Draw your own")
        } else {
          choose(tab, Example.all[rng.below(Example.all.size)].label)
        }

        if is_mine { kept = before }
        is_mine = false
      }
      :bring_back => if kept is some(drawing) {
        choose(tab, "My last drawing")
        expect saved(tab) == drawing
        if is_mine { kept = before }
        is_mine = true
      }
      :reload => tab.reload()
      :change_tabs => (tab, other) = (other, tab)
    }

    expect offers_last_drawing(tab) == (kept is not none)
  }

  if kept is some(drawing) {
    tab.reload()
    choose(tab, "My last drawing")
    expect saved(tab) == drawing
  }
}

fn on_file(tab: BrowserTab) -> Text {
  tab.stored(:local, "last_drawing") else panic("nothing was kept")
}

// Most of these go back and forth, so that they pass over the steps that the others make.
const buttons = ["Undo", "Undo", "Undo", "Redo", "Redo", "Last", "Last", "Rope", "Clear", "Example"]

// A step of Undo, from one saved text to another.
data ModelStep { from: Text, to: Text, is_swap: Bool }

test "whatever is undone and redone, going to or from my last drawing leaves both drawings saved" {
  set_time_limit(10m)
  var rng = random.new(each(0..3))
  tab = open_second_drawing()
  tab.reload()
  var kept = on_file(tab), mine = Set.of([saved(tab), on_file(tab)])
  var done = List<ModelStep>(), undone = List<ModelStep>()
  for turn in 0..30 {
    (button, before) = (buttons[rng.below(buttons.size)], saved(tab))
    var step: ModelStep? = none
    match button {
      "Undo" | "Redo" => {
        step = if button == "Undo" { done.pop() } else { undone.pop() }
        expect tab.is_disabled(button) == (step is none)
        taken = step else continue
        tab.click(button)
        expect saved(tab) == if button == "Undo" { taken.from } else { taken.to }
        if button == "Undo" { undone.push(taken) } else { done.push(taken) }
        if taken.is_swap and mine.has(before) { kept = before }
      }
      else => {
        match button {
          "Last" => choose(tab, "My last drawing")
          "Clear" => tab.click("Draw your own")
          "Example" => choose(tab, "Cat's cradle")
          else => {
            if tab.count(css(".cliff")) == 0 { continue }
            add_rope(tab, 1.0 + F64(turn) / 8.0)
            mine.add(saved(tab))
          }
        }

        if button == "Last" { expect saved(tab) == kept }
        if button != "Rope" and mine.has(before) { kept = before }
        if saved(tab) != before {
          done.push(ModelStep { from: before, to: saved(tab), is_swap: button == "Last" })
          step = done.last()
          undone.clear()
        }
      }
    }

    // These two are all that a reload would find.
    if step is some(ModelStep { from, to, is_swap: true }) {
      for drawing in [from, to] {
        expect not mine.has(drawing) or drawing == saved(tab) or drawing == on_file(tab)
      }
    }

    expect on_file(tab) == kept
  }
}

test "a kept drawing that's damaged isn't offered" {
  set_time_limit(3m)
  tab = open_gorge()
  draw(tab, [(8.0, 6.0), (16.0, 11.995), (24.0, 6.0)])
  tab.click("Draw your own")
  text = tab.stored(:local, "last_drawing") else panic("nothing was kept")
  for damaged in [
    text.first_bytes(200),
    text.replace(`"length":2000`, `"length":1500`),
    text.replace(`"order":[0]`, `"order":[]`),
    "\{}",
  ] {
    tab.store(:local, "last_drawing", text)
    expect offers_last_drawing(tab)
    tab.store(:local, "last_drawing", damaged)
    expect not offers_last_drawing(tab)
  }

  tab.store(:local, "last_drawing", text.first_bytes(200), is_heard: false)
  tab.reload()
  expect not offers_last_drawing(tab)
}

test "with no room to keep my drawing aside, it isn't saved over" {
  set_time_limit(2m)
  tab = open_gorge()
  draw(tab, vee)
  mine = saved(tab)

  // Chromium has room for this many characters, so a blank page would fit but a second copy won't.
  tab.store(:local, "filler", "x".repeat(5 * 1024 * 1024 - mine.size * 3 / 2))
  tab.click("Draw your own")
  expect tab.count(css(".cliff")) == 0
    and tab.is_visible("Your changes couldn't be saved on this device.")
  tab.reload()
  expect saved(tab) == mine and first_length(tab) == "20.0 m"
}

test "with no room to keep the drawing that I looked at, undoing the look doesn't save over it" {
  set_time_limit(2m)
  tab = open_tab("/")
  tab.set_frame_rate(20)
  add_rope(tab, 1.0)
  tab.click("Draw your own")
  add_rope(tab, 2.0)
  choose(tab, "My last drawing")
  (large, small) = (saved(tab), on_file(tab))

  // There's room for one of each, but not for the large one twice.
  tab.store(:local, "filler", "x".repeat(5 * 1024 * 1024 - (3 * large.size + small.size) / 2))
  tab.click("Undo")
  expect lengths(tab) == "2.0 m"
    and tab.is_visible("Your changes couldn't be saved on this device.")
  tab.reload()
  expect (saved(tab), on_file(tab)) == (large, small)
}
