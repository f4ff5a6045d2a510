import test_tabs { BrowserTab, css, open_tab, role }
import ../rules/samples { awa, binta, pledge, recite, three_members }
import ./deeds { Deed, ready_lodge }
import ./steps {
  amounts, choose, gaps, log_recitation, open_lodge, open_with, progress, restore, today,
}

with test_tabs

test "a secretary leaves the example, and completes a reading by juz" {
  tab = open_tab("/")
  tab.click("Start your own record")
  expect tab.is_disabled("Start")
  tab.type("Name of the lodge", "Dahira Thiès")
  tab.type("Portions are numbered by", "Juz, from 1 to 30")
  tab.click("Start")
  expect not tab.is_visible("Start your own record")
  tab.type("New member’s name", "Awa")
  tab.click("Add")

  tab.click("Readings")
  expect tab.count(css(".tile")) == 30 and progress(tab) == "0 of 30 juz recited"
  log_recitation(tab, "Awa", "1-30")
  expect tab.is_visible("Reading 1 is complete")
}

test "a real record is replaced only after a question, and that can be undone" {
  var record = three_members()
  recite(edit record, awa, "1", today)
  tab = open_with(record)
  choose(tab, "Start a new record…")
  tab.type("Name of the lodge", "Another")
  tab.click("Start")
  expect tab.is_visible("Replace the record of Test lodge?")
    and tab.title() == "Reading 1 · Test lodge"
  tab.click("Replace it")
  expect tab.title() == "Members · Another"
  tab.click("Undo")
  tab.click("Readings")
  expect progress(tab) == "1 of 60 hizb recited"
}

test "what a secretary has entered in the example isn't replaced unasked" {
  tab = open_tab("/members")
  tab.type("New member’s name", "Daouda")
  tab.click("Add")
  restore(tab, json.encode(Lodge { name: "Other", record: Record(:juz) }))
  expect tab.is_visible("Replace the record of Dahira Nourou?") and tab.is_visible("Daouda")
}

test "after any change, even to the example, the record is only replaced after a question" {
  set_time_limit(3m)
  (deed, replacing) = (each(Deed.all), each(Deed.start, Deed.restore))
  tab = open_lodge(Lodge { ..ready_lodge(), is_example: true }, deed.address)
  tab.click(deed.prepare(tab))
  saved = tab.stored(:unsent, "lodge")
  yes = replacing.prepare(tab)
  expect tab.stored(:unsent, "lodge") == saved and tab.is_visible(yes)
}

test "a backup takes the record to another device" {
  var record = three_members()
  recite(edit record, awa, "1-60", today)
  recite(edit record, awa, "1-2a", today)
  pledge(edit record, binta, "9", today - 1)
  tab = open_with(record)
  choose(tab, "Rename the lodge…")
  tab.type("Name of the lodge", "Dahira Kaolack")
  tab.click("Rename")
  choose(tab, "Back up or restore…")
  expect not tab.is_visible("Download the unreadable record")
  tab.click("Download a backup")
  backup = tab.downloads()[0]
  expect backup.name == "recitation-record-2027-03-01.json"

  phone = open_tab("/", browser: "phone")
  restore(phone, backup.body)
  expect phone.title() == "Reading 2 · Dahira Kaolack" and not phone.is_visible(role(:dialog))
  expect gaps(phone) == ["Open: Hizb 2 (2nd half), 3–8, 10–60", "Late: Hizb 9"]
}

test "a file that isn't a backup changes nothing" {
  tab = open_with(three_members())
  restore(tab, each("", "\{}", `{"name":"X","record":{"numbering":"sura"}}`))
  expect tab.has_text(role(:alert), "Nothing was changed.")
  expect tab.title() == "Reading 1 · Test lodge"
}

test "a saved record that can't be read is offered for download" {
  tab = open_tab("/")
  tab.store(:unsent, "lodge", "\{cut short")
  tab.reload()
  tab.click("Download it")
  expect tab.downloads()[0].text() == "\{cut short"
}

test "it can still be downloaded after a click in the example has saved over it" {
  tab = open_tab("/pledges")
  tab.store(:unsent, "lodge", "\{cut short")
  tab.reload()
  tab.click("Recited: Fatou Sow, Hizb 24–25")
  choose(tab, "Back up or restore…")
  tab.click("Download the unreadable record")
  expect tab.downloads()[0].text() == "\{cut short"
}

test "if the browser can't save, the page says so, and a backup has the unsaved entry" {
  tab = open_with(three_members())
  tab.set_storage_full(true)
  log_recitation(tab, "Awa", "1")
  log_recitation(tab, "Binta", "2")
  tab.click("Download a backup")

  other = open_tab("/", browser: "other")
  restore(other, tab.downloads()[0].body)
  expect progress(other) == "2 of 60 hizb recited"
}

test "a backup doesn't replace a real record if the secretary declines" {
  tab = open_with(three_members())
  restore(tab, json.encode(Lodge { name: "Other", record: Record(:juz) }))
  expect tab.is_visible("Replace the record of Test lodge?")
  tab.click("Cancel")
  expect tab.title() == "Reading 1 · Test lodge"
}

// As the page wrote it before it saved which shares were lowered.
const first_layout = `{"name":"Dahira","record":{"numbering":"hizb","members":[`
  + `[1,{"name":"Awa","pace":12,"is_resting":false}],[2,{"name":"Binta","is_resting":false}],`
  + `[3,{"name":"Cheikh","is_resting":false}]],`
  + `"pledges":[[4,{"member":1,"passage":[4,5,6,7],"due":"2027-03-08","is_handed_on":false}]],`
  + `"recitations":[[5,{"member":1,"passage":[0,1,2,3],"day":"2027-02-28",`
  + `"kept":[{"member":1,"passage":[0,1,2,3],"due":"2027-03-08","is_handed_on":false}]}]],`
  + `"next_id":6},"gathering":"2027-03-08","is_example":false}`

test "a record or a backup in the first layout still opens, with all that's in it" {
  tab = open_tab("/")
  is_backup = each(false, true)
  if is_backup { restore(tab, first_layout) } else { tab.store(:unsent, "lodge", first_layout) }
  tab.reload()
  expect progress(tab) == "1 of 60 hizb recited"
  expect gaps(tab) == ["Open: Hizb 3–60", "Pledged: Hizb 2"]
  tab.click("Gathering")
  expect tab.texts(css(".name")) == ["Awa", "Binta", "Cheikh"] and amounts(tab) == [2, 1, 1]
  expect tab.is_visible("Set a goal") and not tab.is_visible("Remove the goal")
}
