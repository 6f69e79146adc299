// Follows the example in README.md, so change the two together.
import test_tabs { css, open_tab }
import server/scenarios
import ./helpers/page { gains, measured, sign_in_by_form, type_hold, type_tile }
import ./main { play }

with scenarios

test "a newcomer who follows the example sees its figures" with test_tabs {
  set_time_limit(2m)
  play(() => {
    tab = open_tab("/")
    sign_in_by_form(tab, "admin", "a-password")
    tab.click("List a recipe")
    tab.type("Name", "Cobalt")
    tab.type("Ingredients", "Frit 50")
    tab.click("Save recipe")
    for (degrees, widths) in [(1040, [4, 6, 8]), (1080, [10, 12, 17])] {
      for width in widths {
        tab.click("Report a tile")
        type_tile(tab, "{degrees}", "60", "{width}")
        tab.click("Save tile")
      }
    }

    expect tab.texts(css(".stats dd"))[2..] == ["1080 °C", "13.0 mm/h"]
    tab.click("Plan a firing")
    type_hold(tab, 1, "1050", "120")
    tab.click("Add a hold")
    type_hold(tab, 2, "1080", "30")
    tab.click("Save plan")
    expect tab.texts(css(".headline")) == ["22.0 mm across Range 16.0–29.0 mm"]
    expect measured(tab) == ["22.0", "15.5"]
    expect tab.texts(css("tbody tr")) == [
      "1 1050 °C 2 h 7.8 mm/h +15.5 mm Range 11.0–20.5 mm From 6 tiles, none bare 15.5 mm",
      "2 1080 °C 30 min 13.0 mm/h +6.5 mm Range 5.0–8.5 mm From 3 tiles, none bare 22.0 mm",
    ]

    tab.click("Edit plan")
    tab.type("Temperature of hold 2", "1150")
    expect gains(tab) == ["+15.5 mm", "No prediction"]
  })
}
