// Follows the example in README.md, press by press.
import test_tabs { css, open_tab }
import server/scenarios { checkpoint }
import ./account { mailed_code, sign_in_by_form }
import ./main { play }

test "the example leads from a new book to Ann's one correction" with scenarios, test_tabs {
  play(() => {
    (tab, since) = (open_tab("/"), checkpoint())
    sign_in_by_form(tab, "teacher", "a-password")
    for control in ["Faults", "Start from common faults", "People", "Invite someone"] {
      tab.click(control)
    }

    tab.type("Their name", "Ann")
    tab.type("Their email", "ann@example.com")
    tab.click("Invite")
    tab.click("Notes")
    tab.click(css(".roster b", text: "Ann"))
    for control in ["Narrow stance", "Tense shoulders", "Raised elbows", "Rushing", "Finish"] {
      tab.click(control)
    }

    tab.visit("/reset#{mailed_code("ann", since)}")
    tab.type("Password", "one-thing-a-day")
    tab.click("Set password")
    tab.click("Sign in with it")
    sign_in_by_form(tab, "ann", "one-thing-a-day")
    expect tab.texts(css("h1")) == ["Narrow stance"]
    expect not ["Tense shoulders", "Raised elbows", "Rushing"].any(it => tab.screen().contains(it))
  })
}
