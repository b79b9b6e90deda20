// Giving an insect a name.
import test_tabs { BrowserTab, css, open_tab, wait }
import ../sound/quiet { QuietSpeaker }
import ../sound/speaker { Speaker }
import ../testing/playing {
  hatch_both, listen, move_in, rename, set_free, shelve, skip_days, start_over, swap,
}
import ../testing/reading {
  bars, cages, chosen, everyone, has_dialog, jars, question, songs, ticked, time_shown,
}
import ../testing/two_tabs { Tabs }

with test_tabs, Speaker = QuietSpeaker {}

const usual_six = "Ember Vesper Sorrel Pip Tansy Juniper"

fn refusal(tab: BrowserTab) -> Text { tab.texts(css("dialog [role=alert]")).join("") }

test "a singer's new name shows at once, changes no song, and lasts until starting over" {
  set_time_limit(120s)
  tab = open_tab("/")
  rename(tab, "Ember", "Old Copper")
  shown = css(".cage.cage-0 .name, .lamp-rail h2, .portrait h2, .mate.cage-0 b")
  renamed: List<Text> = ["Old Copper", "Old Copper's night", "Old Copper", "Old Copper"]
  expect tab.texts(shown) == renamed and not tab.screen().contains("Ember")
  tab.reload()
  skip_days(tab, 2)
  expect tab.texts(shown) == renamed
  expect tab.texts(css(".log [data-day='13'] .total")) == ["15 h 22"]
  undisturbed = open_tab("/", browser: "elsewhere")
  skip_days(undisturbed, 2)
  expect songs(tab, 13) == songs(undisturbed, 13)

  start_over(tab)
  expect cages(tab) == usual_six
}

test "a renamed mate stays ticked, and its clutch goes by its latest name" {
  set_time_limit(120s)
  tab = open_tab("/")
  for control in ["Mate Ember", "Mate Sorrel", "Cage 3, Sorrel"] { tab.click(control) }
  rename(tab, "Sorrel", "Dawn")
  expect ticked(tab) == ["Ember", "Dawn"]
  expect tab.has_text(css(".cicada-tray .prospects"), "inner days of 23 h 43 to 24 h 07")
  tab.click("Pair the cicadas")
  expect tab.is_visible("Eggs of Ember and Dawn, which hatch at midnight tomorrow night.")
  expect tab.count(css(".clutch button")) == 0
  tab.click("Cage 1, Ember")
  rename(tab, "Ember", "Noon")
  expect tab.is_visible("Eggs of Noon and Dawn, which hatch at midnight tomorrow night.")

  // An old name brings neither a tick nor a clutch with it.
  tab.click("Cage 5, Tansy")
  rename(tab, "Tansy", "Ember")
  expect ticked(tab) == ["Noon", "Dawn"]
  rename(tab, "Ember", "Dusk too")
  expect tab.is_visible("Eggs of Noon and Dawn, which hatch at midnight tomorrow night.")
}

test "a name goes with a nymph from its tray to a jar and a cage" {
  set_time_limit(120s)
  tab = open_tab("/")
  hatch_both(tab)
  rename(tab, "Bramble", "Long Tom")
  shelve(tab, ["Long Tom"])
  jar = css(".jar b, .next-song span")
  expect tab.texts(jar) == ["Long Tom", "day 14 at 10:05"]
    and tab.is_visible("Long Tom goes to jar 1.")
  rename(tab, "Long Tom", "Tom")
  expect tab.texts(jar) == ["Tom", "day 14 at 10:05"] and not tab.screen().contains("Long Tom")
  tab.click("Swap Tom")
  expect tab.texts(css("[aria-label='Swap with Pip'] strong")) == ["17 h 12"]
  tab.click("Swap with Pip")
  expect tab.is_visible("Tom moves into cage 4, and Pip goes to jar 1.")
  expect cages(tab) == "Ember Vesper Sorrel Tom Tansy Juniper"
  expect tab.texts(css(".forecast [data-day='15'] .total")) == ["17 h 12"]
  tab.click("Move Fennel in")
  expect tab.is_visible("Replace Tom")
}

test "questions use the new name" {
  set_time_limit(120s)
  tab = open_tab("/")
  hatch_both(tab)
  rename(tab, "Wick", "Spare")
  tab.click("Pair the cicadas")
  expect question(tab)[0] == "Set Bramble, Fennel, Spare and Clover free?"
  tab.click("Cancel")
  shelve(tab, ["Spare"])
  tab.click("Set Spare free")
  expect question(tab)[0] == "Set Spare free?"
}

test "a name that can't be taken gets a reason and another try" {
  set_time_limit(120s)
  tab = open_tab("/")
  for control in ["Gather wild cicada eggs", "Cage 4, Pip", "Rename Pip"] { tab.click(control) }
  for (typed, reason) in [
    ("", "A name needs at least one character that can be seen."),
    ("   ", "A name needs at least one character that can be seen."),
    ("abcdefghijklmnopq", "A name can have at most 16 characters."),
    ("Ember", "Another insect already has that name."),
    ("Wick", "An egg in the nursery is going to hatch with that name."),
  ] {
    tab.type("Name", typed)
    expect refusal(tab) == ""
    tab.click(css("dialog .primary"))
    expect refusal(tab) == reason and tab.is_focused("Name") and tab.value("Name") == typed
    expect cages(tab) == usual_six
  }

  tab.type("Name", "  Señor <b> & Co  ")
  tab.click(css("dialog .primary"))
  expect not has_dialog(tab) and tab.texts(css(".cage.cage-3 .name")) == ["Señor <b> & Co"]
}

test "a name that's invisible, looks like another or turns the writing round is refused" {
  set_time_limit(120s)
  tab = open_tab("/")
  hatch_both(tab)
  rename(tab, "Ember", "Zo\u{eb}")
  tab.click("Rename Wick")
  for (typed, reason) in [
    ("\u{200b}", "A name needs at least one character that can be seen."),
    ("\u{200b} \u{200b}", "A name needs at least one character that can be seen."),
    ("Pip\u{200b}", "Another insect already has that name."),
    ("Pip \u{200b}", "Another insect already has that name."),
    ("Zoe\u{308}", "Another insect already has that name."),
    ("\u{202e}Spare", "That name has a hidden character that changes the direction of writing."),
  ] {
    tab.type("Name", typed)
    tab.press("enter")
    expect refusal(tab) == reason and tab.is_visible("Rename Wick")
  }

  tab.click("Cancel")
  var name = "Wick"
  for typed in ["pip", "Zoe", "צרצר", "\u{1f469}\u{200d}\u{1f680}"] {
    rename(tab, name, typed)
    expect tab.texts(css(".cicada-tray .nymphs b")) == ["Bramble", "Fennel", typed, "Clover"]
    name = typed
  }
}

test "eggs pass over a name that differs from theirs only invisibly" {
  set_time_limit(120s)
  tab = open_tab("/")
  tab.click("Cage 5, Tansy")
  rename(tab, "Tansy", "Bramble\u{200b}")
  for control in ["Mate Ember", "Mate Sorrel", "Pair the cicadas"] { tab.click(control) }
  skip_days(tab, 2)
  expect tab.texts(css(".nymphs b")) == ["Fennel", "Wick", "Clover", "Dusk"]
}

test "Escape, Cancel, a reload and accepting the present name all leave it as it was" {
  set_time_limit(120s)
  tab = open_tab("/")
  for way_out in ["Escape", "Cancel", "reload", "accept"] {
    tab.click("Cage 4, Pip")
    tab.click("Rename Pip")
    expect tab.value("Name") == "Pip"
    if way_out != "accept" { tab.type("Name", "Pipkin") }
    match way_out {
      "Escape" => tab.press("escape")
      "Cancel" => tab.click("Cancel")
      "reload" => tab.reload()
      else => tab.press("enter")
    }

    expect not has_dialog(tab) and tab.count(css(".toast")) == 0 and cages(tab) == usual_six
  }
}

test "time goes on while a name is typed, and its letters aren't shortcuts" {
  set_time_limit(120s)
  tab = open_tab("/")
  tab.click("Listen")
  tab.click("Cage 2, Vesper")
  tab.press_in("Rename Vesper", "enter")
  expect tab.is_focused("Name")
  tab.type("Name", "")
  for index, key in ["s", "l", "i", "m", "space", "j", "a", "c", "k"] {
    tab.press(key)
    wait(5s)
    minute = 21 * 60 + 120 * (index + 1)
    expect time_shown(tab) == "Day {12 + minute / 1440} {(minute / 60 % 24).zero_pad(2)}:00"
    expect chosen(tab) == "Vesper"
    expect tab.count(css("[aria-label=Mute][aria-pressed=false]")) == 1
  }

  tab.press("enter")
  expect tab.texts(css(".cage.cage-1 .name")) == ["slim jack"]
    and tab.is_focused("Rename slim jack")
}

test "renaming changes nothing else that the page shows, and a second tab follows" {
  set_time_limit(120s)
  tab = open_tab("/")
  hatch_both(tab)
  listen(tab, 12)
  tab.click("Cage 3, Sorrel")
  other = open_tab("/")
  before = tab.screen()
  charted = (songs(tab, 14), bars(tab, ".forecast [data-day='15'] .sung.cage-2"))
  rename(tab, "Sorrel", "Early")
  expect tab.texts(css(".portrait dd"))[3] == "08:17–11:22"
  expect tab.screen() == before.replace("Sorrel", "Early")
  expect charted == (songs(tab, 14), bars(tab, ".forecast [data-day='15'] .sung.cage-2"))
  for second in [other, open_tab("/")] {
    expect cages(second) == "Ember Vesper Early Pip Tansy Juniper"
  }
}

test "a tick outlasts another tab's renaming, and so does a question about that mate's pair" {
  set_time_limit(120s)
  first = open_tab("/")
  hatch_both(first)
  first.click("Pair the cicadas")
  rename(open_tab("/"), "Ember", "Noon")
  first.click("Set free")
  expect first.is_visible("Eggs of Noon and Sorrel, which hatch at midnight tomorrow night.")
  first.reload()
  expect ticked(first) == ["Noon", "Sorrel", "Vesper", "Pip"]
}

test "a yes frees nobody whom another tab has since renamed" {
  set_time_limit(120s)
  first = open_tab("/")
  hatch_both(first)
  shelve(first, ["Bramble", "Fennel", "Wick", "Dusk", "Hazel", "Sedge"])
  asked_about = each("Ember", "Wick", "Clover")
  match asked_about {
    "Ember" => move_in(first, "Minnow", "Ember")
    "Wick" => first.click("Set Wick free")
    else => first.click("Pair the cicadas")
  }

  second = open_tab("/")
  rename(second, asked_about, "Champion")
  rename(second, "Dusk", asked_about)
  left = everyone(second)
  first.click("Set free")
  expect left.join(" ").contains("Champion")
    and everyone(first) == left
    and everyone(second) == left
  expect first.has_text(css(".toast"), "nobody went free")
}

type Meddling = move_it | take_the_name | free_it | hatch_a_namesake

test "a name is judged by how things stand when it's accepted, even in a tab that slept" {
  set_time_limit(120s)
  tab = open_tab("/")
  hatch_both(tab)
  shelve(tab, ["Wick"])
  tab.click("Rename Wick")
  tab.type("Name", "Spare")
  var tabs = Tabs(tab)
  gone = "Another tab has changed the game, and this insect is no longer in it."
  (reason, first_cage, first_jar) = match Meddling.all[each(0..Meddling.all.size)] {
    :move_it => {
      swap(tabs.b, "Wick", "Ember")
      ("", "Spare", "Ember")
    }
    :take_the_name => {
      rename(tabs.b, "Ember", "Spare")
      ("Another insect already has that name.", "Spare", "Wick")
    }
    :free_it => {
      set_free(tabs.b, "Wick")
      shelve(tabs.b, ["Dusk"])
      (gone, "Ember", "Dusk")
    }
    :hatch_a_namesake => {
      start_over(tabs.b)
      hatch_both(tabs.b)
      shelve(tabs.b, ["Wick"])
      (gone, "Ember", "Wick")
    }
  }

  tabs.exchange(a_hears: each(false, true))
  tab.press("enter")
  expect refusal(tab) == reason and has_dialog(tab) == (reason != "")
  tab.reload()
  expect cages(tab) == usual_six.replace("Ember", first_cage)
  expect jars(tab) == "{first_jar} - - - - -"
}
