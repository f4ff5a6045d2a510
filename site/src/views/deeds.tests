// Each way to change the record from a screen, for tests of what has to hold for all of them.
import json
import test_tabs { BrowserTab }
import ../rules/lodge { Lodge }
import ../rules/record { Record }
import ../rules/samples { awa, binta, cheikh, january, pledge, recite, three_members }
import ./steps { choose, fill_in, restore, today }

pub table Deed   | address: Str | is_asked: Bool {
  log_recitation | "/"          | false
  log_repeat     | "/"          | true
  log_pledge     | "/"          | false
  add_newcomer   | "/"          | false
  finish         | "/pledges"   | false
  mark_all       | "/pledges"   | false
  release        | "/pledges"   | false
  hand_on        | "/pledges"   | false
  log_proposals  | "/gathering" | false
  reset_amounts  | "/gathering" | false
  change_goal    | "/gathering" | false
  remove_goal    | "/gathering" | false
  add_member     | "/members"   | false
  change_member  | "/members"   | false
  remove_member  | "/members"   | false
  strike         | "/log"       | true
  rename         | "/log"       | false
  start          | "/log"       | true
  restore        | "/log"       | true
}

// A lodge in which each of them can be done.
pub fn ready_lodge() -> Lodge {
  var record = three_members()
  recite(edit record, awa, "1", today)
  pledge(edit record, binta, "2", today)
  var lodge = Lodge { name: "Test lodge", record }
  lodge.set_goal(1, "Gamou", january(today))
  Lodge { ..lodge, lowered: Set.of([cheikh]) }
}

// Takes every step but the last, and returns the label that's left to click.
pub fn Deed.prepare(self, tab: BrowserTab) -> Text {
  match self {
    :log_recitation => {
      fill_in(tab, "Awa", "3")
      "Log the recitation"
    }
    :log_repeat => {
      fill_in(tab, "Awa", "1")
      tab.click("Log the recitation")
      "Log it again"
    }
    :log_pledge => {
      tab.click("Pledged")
      fill_in(tab, "Awa", "3")
      "Log the pledge"
    }
    :add_newcomer => {
      tab.type("Member", "Daouda")
      "Add “Daouda” as a new member"
    }
    :finish => "Recited: Binta, Hizb 2"
    :mark_all => {
      tab.click("Mark all as recited…")
      "Log 1 recitation"
    }
    :release => "Release: Binta, Hizb 2"
    :hand_on => {
      tab.click("Hand on: Binta, Hizb 2")
      tab.type("Member", "Awa")
      tab.press("enter")
      "Hand it on"
    }
    :log_proposals => "Log 1 pledge"
    :reset_amounts => "Reset the amounts"
    :change_goal => {
      tab.click("Change the goal")
      tab.type("Number of readings", "2")
      "Save the goal"
    }
    :remove_goal => "Remove the goal"
    :add_member => {
      tab.type("New member’s name", "Daouda")
      "Add"
    }
    :change_member => {
      tab.click("Edit Awa")
      tab.type("Name", "Awa Diop")
      "Save"
    }
    :remove_member => {
      tab.click("Edit Cheikh")
      "Remove"
    }
    :strike => {
      tab.click("Strike out: Awa, Hizb 1")
      "Strike it out"
    }
    :rename => {
      choose(tab, "Rename the lodge…")
      tab.type("Name of the lodge", "Another")
      "Rename"
    }
    :start => {
      choose(tab, "Start a new record…")
      tab.type("Name of the lodge", "Another")
      tab.click("Start")
      "Replace it"
    }
    :restore => {
      restore(tab, json.encode(Lodge { name: "Another", record: Record(:juz) }))
      "Replace it"
    }
  }
}
