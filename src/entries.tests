import tasks
import server/scenarios { anonymous, move_clock }
import ./scenes {
  Form, announce, close, entry_id, freeze, log_in, sign_up, south_with, with_server,
}

const ann_form: Form = Form { name: "Ann Rao" }

test "a shopper can replace or withdraw an entry until the sale closes" with scenarios {
  with_server(() => {
    path = "{announce(log_in("olga"))}/entry"
    ann = sign_up("ann")
    id = ann.put(path, ann_form.body()).text_at("id")
    expect ann.put(path, Form { ..ann_form, unit: "4B" }.body()).status() == 200
    expect ann.get(path).text_at("id") == id and ann.get(path).text_at("delivery.unit") == "4B"
    expect sign_up("bo").get(path).status() == 404

    expect ann.delete(path).status() == 204
    expect ann.get(path).status() == 404
    expect ann.put(path, ann_form.body()).status() == 201

    move_clock(1h)
    expect ann.put(path, ann_form.body()).status() == 409
    expect ann.delete(path).status() == 409
    expect sign_up("cy").put(path, ann_form.body()).status() == 409
  })
}

test "an entry that's replaced stays as early as it was, and one that's made again doesn't"
    with scenarios {
  withdraws = each(false, true)
  with_server(() => {
    olga = log_in("olga")
    sale = announce(olga)
    at_home = Form { ..ann_form, street: "12 MG Road", unit: "Flat 4" }
    ann = scenes.enter(sale, "ann", at_home)
    bo = scenes.enter(sale, "bo", Form { ..at_home, name: "Bo Rao" })
    if withdraws { expect ann.delete("{sale}/entry").status() == 204 }
    expect ann.put("{sale}/entry", Form { ..at_home, card: "new" }.body()).status()
      == if withdraws { 201 } else { 200 }

    close(sale)
    freeze(olga, sale)
    for (shopper, counts) in [(ann, not withdraws), (bo, withdraws)] {
      shown = shopper.get("{sale}/entry")
      expect shown.text_at("household.id") == entry_id(sale, if withdraws { bo } else { ann })
      expect shown.json_at("household.this_entry_counts") == "{counts}"
    }
  })
}

test "an entry that could never win is refused" with scenarios {
  with_server(() => {
    sale = announce(log_in("olga"), south_with(`{"console":1}`))
    ann = sign_up("ann")
    for (form, status) in [
      (Form { ..ann_form, postcode: "110001" }, 422),
      (Form { ..ann_form, ranking: ["console", "pony"] }, 400),
      (Form { ..ann_form, ranking: ["console", "console"] }, 400),
      (Form { ..ann_form, ranking: [] }, 400),
      (Form { ..ann_form, postcode: "5 60-001" }, 201),
    ] {
      expect ann.put("{sale}/entry", form.body()).status() == status
    }

    expect ann.put("{sale}/entry", ann_form.body().replace("card-of-Ann-Rao", "COD")).status()
      == 400
  })
}

test "a postcode of another length than the sale's is refused" with scenarios {
  with_server(() => {
    sale = announce(log_in("olga"), south_with(`{"console":1}`), postcode_length: "6")
    path = "{sale}/entry"
    (ann, bo) = (sign_up("ann"), sign_up("bo"))
    expect ann.put(path, Form { ..ann_form, postcode: "560-001" }.body()).status() == 201
    expect ann.put(path, Form { ..ann_form, postcode: "560 001" }.body()).status() == 200

    for (postcode, status, code) in [
      ("560001 IN", 400, "bad_postcode"),
      ("560001-1", 400, "bad_postcode"),
      ("0560001", 400, "bad_postcode"),
      ("56001", 400, "bad_postcode"),
      ("56 001", 400, "bad_postcode"),
      ("110001", 422, "undeliverable"),
    ] {
      for shopper in [ann, bo] {
        refusal = shopper.put(path, Form { ..ann_form, postcode }.body())
        expect refusal.status() == status and refusal.contains(code)
      }
    }

    expect ann.get(path).text_at("delivery.postcode") == "560 001"
    expect bo.get(path).status() == 404
  })
}

test "a sale with no postcode length shows none, and takes any" with scenarios {
  with_server(() => {
    sale = announce(log_in("olga"), south_with(`{"console":1}`))
    expect not anonymous().get(sale).contains("postcode_length")
    form = Form { ..ann_form, postcode: "560001 IN" }
    expect sign_up("ann").put("{sale}/entry", form.body()).status() == 201
  })
}

test "a recipient with no name is refused" with scenarios {
  with_server(() => {
    sale = announce(log_in("olga"), south_with(`{"console":1}`))
    path = "{sale}/entry"
    (ann, bo) = (sign_up("ann"), sign_up("bo"))
    expect ann.put(path, ann_form.body()).status() == 201
    for name in ["?", "Miss", "Mr. & Mrs.", "##"] {
      for shopper in [ann, bo] {
        refusal = shopper.put(path, Form { name, card: "any" }.body())
        expect refusal.status() == 400 and refusal.contains("no_name")
      }
    }

    blank = bo.put(path, ann_form.body().replace(`"Ann Rao"`, `" "`))
    expect blank.status() == 400 and not blank.contains("no_name")
    expect ann.get(path).text_at("delivery.recipient") == "Ann Rao"
    expect bo.get(path).status() == 404

    for name in ["X", "李", "Dr. Rao"] {
      expect ann.put(path, Form { name, card: "any" }.body()).status() == 200
    }
  })
}

test "an entry with several faults is refused for the first of them" with scenarios {
  with_server(() => {
    sale = announce(log_in("olga"), south_with(`{"console":1}`), postcode_length: "6")
    ann = sign_up("ann")
    worst = Form { name: "Miss", postcode: "11001", ranking: ["pony"] }
    for (form, expected) in [
      (worst, "400 no_name"),
      (Form { ..worst, name: "Ann Rao" }, "400 bad_postcode"),
      (Form { ..worst, name: "Ann Rao", postcode: "110001" }, "400 unknown_item"),
      (Form { name: "Ann Rao", postcode: "110001" }, "422 undeliverable"),
    ] {
      expect scenes.refusal(ann.put("{sale}/entry", form.body())) == expected
    }

    close(sale)
    expect scenes.refusal(ann.put("{sale}/entry", worst.body())) == "409 closed"
  })
}

test "an account that enters twice at once has one entry" with scenarios {
  with_server(() => {
    path = "{announce(log_in("olga"))}/entry"
    ann = sign_up("ann")
    replies = simulate(only: [], () => tasks.map_index(2, _ => ann.put(path, ann_form.body())))
    expect replies.map(reply => Int(reply.status())).sorted() == [200, 201]
    expect replies[0].text_at("id") == replies[1].text_at("id")
  })
}
