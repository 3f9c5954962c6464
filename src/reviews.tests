import server/scenarios { TestClient }
import ./scenes {
  Form, account_id, announce, close, column, decision, enter, enter_hostel, entry_id, log_in,
  sign_up, with_server,
}

fn households(reviewer: TestClient, group: Str) -> List<Text> {
  column(reviewer.get("{group}/entries"), "household")
}

test "a reviewer can merge a hostel, split it, or merge part of it" with scenarios {
  with_server(() => {
    olga = log_in("olga")
    sale = announce(olga)
    [a, b, c, d] = enter_hostel(sale).map(each => entry_id(sale, each)) else panic("four entered")
    outsider = entry_id(sale, enter(sale, "ed", Form { name: "Ed" }))
    expect olga.get("{sale}/reviews").status() == 409
    close(sale)

    expect olga.get("{sale}/reviews").json_at("items")
      == `[{"id":"ID","doubt":"shared_building","entries":4}]`.replace("ID", a)
    group = "{sale}/reviews/{a}"
    expect olga.get("{group}/entries").contains("9 Hill Road")
    expect not olga.get("{group}/entries").contains("card-of")
    expect olga.get("{sale}/reviews/{outsider}/entries").status() == 404

    expect olga.put(group, decision("one_household")).status() == 200
    expect households(olga, group) == [a, a, a, a]
    expect olga.put(group, decision("separate")).status() == 200
    expect households(olga, group) == [a, b, c, c]
    expect olga.put(group, decision("separate", [[d, b]])).status() == 200
    expect households(olga, group) == [a, b, b, b]

    expect olga.put(group, decision("separate", [[a, c], [b, d]])).status() == 400
    expect olga.put(group, decision("separate", [[a, outsider]])).status() == 400
    expect olga.put(group, decision("one_household", [[a, b]])).status() == 400
    expect households(olga, group) == [a, b, b, b]
  })
}

test "nobody decides a group that was confirmed" with scenarios {
  with_server(() => {
    olga = log_in("olga")
    sale = announce(olga)
    family = [("ann", "Ann Rao"), ("bo", "Bo Rao")].map(((account, name)) => {
      enter(sale, account, Form { name, street: "12 MG Road", unit: "Flat 4" })
    })

    close(sale)
    for shopper in family {
      expect olga.put("{sale}/reviews/{entry_id(sale, shopper)}", decision("separate")).status()
        == 404
    }

    scenes.freeze(olga, sale)
    expect scenes.household_sizes(sale) == [2]
  })
}

test "undecided groups are listed first, and a decided one shows who decided and why"
    with scenarios {
  with_server(() => {
    olga = log_in("olga")
    sale = announce(olga)
    [ann, _, cy, _] = [
      ("ann", "Ann Rao", "9 Hill Road"),
      ("bo", "Bo Li", "9 Hill Road"),
      ("cy", "Cy Das", "31 Lake Road"),
      ("di", "Di Shah", "31 Lake Road"),
    ].map(((account, name, street)) => entry_id(sale, enter(sale, account, Form { name, street })))
      else panic("four entered")

    close(sale)
    expect column(olga.get("{sale}/reviews"), "id") == [ann, cy]
    expect olga.put("{sale}/reviews/{ann}", `{"verdict":"separate","reason":"A hostel"}`).status()
      == 200

    listed = olga.get("{sale}/reviews")
    expect column(listed, "id") == [cy, ann] and not listed.json_at("items.0").contains("decision")
    expected = `{"verdict":"separate","reason":"A hostel","reviewer_id":"ID"}`
    expect listed.json_at("items.1.decision") == expected.replace("ID", account_id("olga"))
  })
}

test "only an appointed reviewer decides a group, and never their own" with scenarios {
  with_server(() => {
    (olga, rita) = (log_in("olga"), sign_up("rita"))
    sale = announce(olga)
    ann = copy enter_hostel(sale)[0]
    close(sale)
    group = "{sale}/reviews/{entry_id(sale, ann)}"
    expect rita.put(group, decision("separate")).status() == 403

    expect olga.put("/reviewers/rita", "").status() == 204
    expect rita.put(group, decision("separate")).status() == 200
    expect rita.put("/reviewers/ann", "").status() == 403

    expect olga.put("/reviewers/ann", "").status() == 204
    expect ann.put(group, decision("separate")).status() == 403

    expect olga.delete("/reviewers/rita").status() == 204
    expect rita.get("{group}/entries").status() == 403
  })
}
