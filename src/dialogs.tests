// What's typed in a dialog is only thrown away by Cancel.
import test_tabs { BrowserTab, css, role }
import server/scenarios
import ../share/samples { fired }
import ./helpers/setup { listed, reported, signed_in }
import ./main { play }

with scenarios

// Add a row here for each dialog that has a form.
table Form     | opener: Str                       | field: Str {
  new_recipe   | "List a recipe"                   | "Ingredients"
  edit_recipe  | "Edit recipe"                     | "Firing notes"
  new_tile     | "Report a tile"                   | "Notes"
  correct_tile | "Correct Admin's tile at 1100 °C" | "Notes"
}

type Leaving = escape | click_outside | reload | cancel

fn leave(tab: BrowserTab, how: Leaving) {
  match how {
    :escape => tab.press("escape")
    :click_outside => {
      tab.point_at(css("dialog[open]"), -10.0, -10.0)
      tab.pointer_down()
      tab.pointer_up()
    }
    :reload => tab.reload()
    :cancel => tab.click("Cancel")
  }
}

test "a dialog opens again with what was typed, unless it was canceled" with test_tabs {
  set_time_limit(5m)
  (form, how) = (each(Form.all), each(Leaving.all))
  play(() => {
    (host, cobalt) = (signed_in("admin"), listed("Cobalt"))
    _ = reported(host, cobalt, fired(1100, 60, 5.0))
    tab = host.open_tab(if form is :new_recipe { "/" } else { "/recipes/{cobalt}" })
    tab.click(form.opener)
    tab.type(role(:field, form.field), "Zinc oxide 25")
    leave(tab, how)
    expect tab.count(css("dialog[open]")) == 0
    tab.click(form.opener)
    expect tab.value(role(:field, form.field)) == if how is :cancel { "" } else { "Zinc oxide 25" }
  })
}
