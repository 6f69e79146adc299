// What has to be true of all the screens.
import test_tabs { css }
import server/scenarios
import ../share/samples { slow_fast_and_bare }
import ./helpers/layout { expect_apart, tall_screen }
import ./helpers/setup { joined, planned, signed_in, tested }
import ./main { play }

with scenarios

test "the keyboard reaches every tooltip on every screen" with test_tabs {
  play(() => {
    host = signed_in("admin")
    cobalt = tested(host, slow_fast_and_bare())
    plan = "/plans/{planned(host, cobalt, [(1050, 60), (990, 60)]).id}"
    tab = host.open_tab("/")
    for address in [
      "/", "/recipes/{cobalt}", "/recipes/{cobalt}/plan", "/plans", plan, "{plan}/edit",
      "{plan}/copy", "/people", "/account",
    ] {
      tab.visit(address)

      // A tile's dot only repeats its row in the table.
      expect tab.count(css("[data-tip]:not(a[href], button, [tabindex='0'], circle.tile)")) == 0
    }
  })
}

test "no button or field covers another, on any screen" with test_tabs {
  set_time_limit(3m)
  play(() => {
    host = signed_in("admin")
    (cobalt, _) = (tested(host, slow_fast_and_bare()), joined("ann"))
    plan = "/plans/{planned(host, cobalt, [(1050, 60), (990, 60)]).id}"
    tab = host.open_tab("/")
    for address in [
      "/",
      "/recipes/{cobalt}",
      "/plans",
      plan,
      "{plan}/edit",
      "/people",
      "/account",
    ] {
      tab.visit(address)
      for width in [360, 700, 1280] {
        tab.resize(width, tall_screen)
        expect_apart(tab.bounding_boxes(css("main :is(button, .button, input, select, textarea)")))
      }
    }
  })
}
