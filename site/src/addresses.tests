// An address that's been sent to a friend has to go on meaning the same ceremony. If the first
// test fails, a change to the composer, its tables or Stet's random numbers has broken those
// addresses. So don't paste in the new figures. Give the new ceremonies addresses of their own.
import codec
import sha256
import test_tabs { css, open_tab }
import ./audio { Audio }
import ./kit/listener { Listener }
import ./kit/reading { buttons, text_of }
import ./occasion { Occasion }
import ./programme { Programme }

fn written_out(made: Programme) -> Text {
  var text = "No. {made.number} at {made.occasion.tempo}: "
  text.add(made.chords.map(chord => "{chord.root}").join(" "))
  for lane, anthem in made.ceremony.tunes {
    text.add("\n{made.countries[lane].name}: ")
    text.add(anthem.notes.map(note => "{note.pitch}/{note.length()}").join(" "))
  }

  text + "\n"
}

test "every address has the notes, chords, tempo and countries that it's always had" {
  set_time_limit(5m)
  (name, fingerprint) = each(
    ("courtesy", "d9e4ab3a0b4c975c"),
    ("trade", "d651d508c5c2beb2"),
    ("state", "afa1dbd8dea82768"),
    ("wedding", "ca10c74640d50753"),
    ("summit", "f2662104830502cd"),
    ("midnight", "3dec16b1c7032f85"),
  )
  occasion = Occasion.from_name(name) else panic("old addresses use this name")
  var text = ""
  for number in 1..=999 { text.add(written_out(Programme(occasion, number))) }
  expect codec.hex(sha256.sha256(text))[..16] == fingerprint
}

// The page runs as JavaScript, and the test above doesn't.
test "the page draws the ceremony that its address names" with test_tabs, Audio = Listener {} {
  occasion = Occasion.all[each(0..Occasion.all.size)]
  number = each(2, 999)
  address = "/?occasion={occasion.name}&no={number}"
  made = Programme(occasion, number)
  tab = open_tab(address)
  expect text_of(tab, ".lane strong") == made.countries.map(land => land.name).join("|")
  for lane, anthem in made.ceremony.tunes {
    strokes = anthem.notes.map(note => "M{note.start}.4 {13 - note.pitch}H{note.end - 1}.6")
    expect tab.attribute(css(".ribbon:nth-child({lane + 1}) .notes"), "d") == strokes.join("")
  }

  tab.click("Take the baton")
  expect tab.address() == address
}

test "beginning a ceremony puts it in the address" with test_tabs, Audio = Listener {} {
  tab = open_tab("/")
  tab.click("Take the baton")
  expect tab.address() == "/?occasion=courtesy&no=1"
}

test "the address brings back the same ceremony" with test_tabs, Audio = Listener {} {
  tab = open_tab("/?occasion=state&no=1")
  first = text_of(tab, ".lane strong")
  expect first == "Insomnia Minor|Borschtia|Hedgemony|Isle of Ahem|Blancmange"
  tab.click("New anthems")
  second = text_of(tab, ".lane strong")
  tab.reload()
  expect text_of(tab, ".lane strong") == second and second != first
}

test "an address that makes no sense is ignored" with test_tabs, Audio = Listener {} {
  tab = open_tab(
    each("/?occasion=picnic&no=2", "/?occasion=state&no=1000", "/?occasion=state&no=x")
  )
  expect text_of(tab, ".dateline").ends_with("Courtesy Call No. 1")
}

test "a tour's address opens at its first briefing, with no other anthems on offer"
    with test_tabs, Audio = Listener {} {
  tab = open_tab("/?tour=8")
  expect text_of(tab, ".dateline").ends_with("Courtesy Call No. 8")
  expect text_of(tab, ".briefing h2").ends_with("Our guests are from Blancmange!")
  expect buttons(tab) == "Take the baton" and tab.is_focused("Take the baton")
  expect tab.stored(:unsent, "tour") is none
}

test "any other number opens what the plain address does" with test_tabs, Audio = Listener {} {
  plain = open_tab("/").screen()
  address = each("/?tour=0", "/?tour=1000", "/?tour=five", "/?tour=-1", "/?tour=")
  expect open_tab(address).screen().lines()[1..] == plain.lines()[1..]
}

test "a ceremony's address means that ceremony, even with a tour's number in it"
    with test_tabs, Audio = Listener {} {
  tab = open_tab("/?occasion=state&no=7&tour=8")
  expect text_of(tab, ".dateline").ends_with("State Visit No. 7") and tab.is_visible("New anthems")
}

test "the plain address opens the easiest occasion of those with the fewest medals"
    with test_tabs, Audio = Listener {} {
  (medals, title) =
    each(([3, 2, 3, 1, 1, 3], "Royal Wedding"), ([0, 3, 3, 3, 3, 3], "Courtesy Call"))
  entries = Occasion.all.map(occasion => "\"{occasion.name}\":{medals[Int(occasion)]}")
  tab = open_tab("/")
  tab.store(:unsent, "medals", "\{\"medals\":\{{entries.join(",")}\}\}")
  tab.visit("/")
  dateline = text_of(tab, ".dateline")
  expect dateline.contains("{title} No. ")

  // Until Courtesy Call has won a medal, it's always the same ceremony.
  if medals[0] == 0 { expect dateline.ends_with("No. 1") }
}
